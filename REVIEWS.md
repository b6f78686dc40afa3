# Reviews

## 2027-01-08, at 59df961

I ran the built program in a terminal, and read its screens and reports.
- **Screens:** both, from 1 by 1 up, with keys during the `n` question, a failure across switches and resizes, a second screen, a hangup and a reopened layer.
- **Logs:** shuffled, doubled, cut short, rotated, linked, missing and a pipe, with odd dates and byte-order marks. Both sides of the roller's speed limit, the drying limit and the gap's time limit.
- **Roads:** about 4,600 made-up runs on curves, hairpins, rough surveys and bends of several corners.
- **The largest job** opens in 2 s. With a point of the center line every half meter, a 50 km road takes 10 s.

### Bugs

**1. Inside a bend of two unequal corners, a good run is called a gap, and its passes are lost.**

Points are meters east and north of 0°, 0°, so latitude is north / 110574.276 and longitude is east / 111319.4908.
- job.json is `{"road_width_m": 8, "drum_width_m": 2, "spray_width_m": 8, "target_passes": 1}`.
- The road is (0, 0), (25, 0), (31, 4.5), (11, 19.5). Its corners are 37 and 106 degrees, 7.5 m apart, and its first and last legs share no ground.
- The truck sprays along the center at 8 km/h, from 4 m before the start to 4 m past the end, with five reports a second.
- 200 s later the roller drives the inside lane, 3 m left: (-4, 3), (24, 3), (26, 4.5), (6, 19.5). It keeps to 3.6 km/h, with ten reports a second and no scatter.

*Right:* one pass on each of the 57 meters, and no gap. The drum crossed them all, slowly and on damp gravel (rules 1 and 8). NOTES.md also says that inside a corner the distance along the road doesn't leap.

*Seen:* the report gives the roller "1 gap", and has 24-27 m as not rolled.

    11111111........................  0-24 m
    ................................  24-27 m
    11111111........................  27-57 m

At least those meters are lost in both directions, at 2 to 20 reports a second, and on each line that I tried from 2.9 to 4 m left. So rolling the inside edge again doesn't finish the layer.

A bend of just 120 degrees, which README.md gave as tested, can do it too. With the road (0, 0), (25.5, 0), (29.33, 3.21), (16.83, 24.87), the route (-4, 3), (24.41, 3), (25.47, 3.89), (12.23, 26.83) and five reports a second, there's one gap and 26-28 m is lost. Of 3,000 random tight bends, with 2 to 5 corners and up to 180 degrees in all, on roads 6 or 8 m wide, 378 had a false gap or a lost pass in the inside lane. Even curves had none, and no run gained a pass.

**2. On a narrow screen, the `n` question hides that ground is drying.** This one is small.

Take the ticket's job with no breaks, watered 26 minutes ago, on the full screen at 50 columns by 10 lines. Line 3 says "Drying soon: 112 m²." Press `n`.

*Right:* the warning stays in view. That's rule 14, and README.md says that with the question open it needs just 6 lines.

*Seen:* the question covers the warning, and doesn't repeat it. At 60 columns only "Dryin" is left. At 30 by 6 it's lost on the compact screen too, with or without breaks.

### For the owner to decide

README.md or NOTES.md names each of these limits. I saw each one, and each could hurt a crew.
- **The compact screen hides a broken log.** With roller.csv removed, it doesn't change at all. After a restart it says "0% has 1 pass", and suggests ground that's already rolled, with no warning. It also drops "Water again: 172 m²", so ground that has dried out beyond the map's window isn't mentioned.
- **One stray position can earn passes, with no gap counted.** At one report a second, a parked roller's 1.2 m stray gave a meter two passes. A parked truck's 8 m stray watered 7 m, where 56 crossings of dry gravel then counted.
- **`n` doesn't wait for the logs.** A run that arrived after `n` was in neither the saved report nor the new layer. Reports dated a few seconds ahead of the clock made the new layer 2% done.
- **Emptying or rotating a log loses its work at the next restart.** With truck.csv emptied, 25% done became 0%.

## 2027-01-08, at 24b63bc

A second review, of what the first didn't try. I ran the built program in a terminal.
- **Files:** the job's folder and records/ renamed, replaced, removed and linked while in use. Logs edited in place, and `--truck` and `--roller` files that appear late, are replaced or are swapped. Odd values in job.json, and odd columns in road.csv.
- **Roads:** about 5,600 made-up runs, at 1 to 50 reports a second, on roads up to 40 m wide, S-bends, corners near an end and rough surveys. Away from the ends, passes were lost only on roads 40 m wide, far from the center. None of the runs gained a pass.
- **Keys:** bursts, Ctrl-Z and `fg`, Ctrl-C during the question, and scrolling and zooming with 1 m sections and on a 1 m road.
- **Load:** with ten hours of logs on a 2 km road, keys answer in about a second or less while late lines keep arriving or the logs are replaced every second. A truck that's parked all day 45 m off a road with a point every half meter makes the job take 8 s to open.

### Bugs

"The ticket's job" is the one in TICKET.md's cases, with one report a second. Points are as in the first review.

**3. If a job's folder is replaced while it's open, `n` overwrites the other job's layers.**

Make two copies of the ticket's job, `job` and `next`. Open `next`, begin layer 2 in section 2, and quit. Open `job`. With it still open, run `mv job old; mv next job`. Then press `[`, `n` and `y`.

*Right:* the layer is recorded in the job that was opened, or it's refused. Either way the other job keeps its layers (rules 7 and 12).

*Seen:* "Began layer 2, and saved…", with no warning. Opened again, the second job's section 2 is back in "Layer 1 · 25% has 1 pass", so new gravel shows the old layer's passes. Its start is gone from layers.json. `old` never got its layer 2.

Two simpler moves lose a layer too:
- Just rename the open job's folder, and press `n` and `y`. The logs are shown as unreadable, but it says "Began layer 2", and writes that to a new folder with the old name. The real job opens in layer 1.
- Replace records/ with a copy of itself, as a restore would. A second screen can then open the job, against NOTES.md. Begin a layer in section 2 on one screen, and then in section 1 on the other. After a restart, section 2 is back in layer 1.

**4. A kink close to either end of the road makes a good run a gap, and the end meters lose their passes.** Unlike bug 1, this takes just one mild corner, or a rough survey of a straight road.
- job.json is `{"road_width_m": 8, "drum_width_m": 2, "spray_width_m": 10, "target_passes": 1}`.
- The road is (0, 0.3), (0.5, 0), (60.2, 0). So it's straight, with its first point 30 cm out.
- The truck sprays from (-6, 0) to (66, 0) at 8 km/h. 100 s after it starts, the roller drives from (-6, 3) to (66, 3) at 3.6 km/h. Both have five reports a second, and no scatter.

*Right:* one pass on all 60 meters, and no gap, as when the first point is (0, 0) (rules 1 and 8).

*Seen:* the roller has "1 gap", and 0-2 m is not rolled. After five runs there are five gaps, and it's still not rolled.

    ................................  0-2 m
    11111111........................  2-60 m

Driving toward the start, the first meter was lost every time at 5, 10 and 20 reports a second, and never at 1 or 2. These roads each give a gap too:
- (0, 0), (59.5, 0), (60, 0.3) loses 59-60 m.
- (0, 0.1), (0.5, -0.1), (1, 0), (60.2, 0), whose points are all good to 10 cm, loses 0-1 m.
- A first leg of 1 m and then a 45 degree corner loses 0-2 m, with the roller keeping 3 m inside both legs. README.md gives a run round one such corner as tested.

Of 3,000 straight roads 6 to 12 m wide, surveyed to 10 cm, 21 lost an end meter or two in the edge lane. All of those had points 0.6 m apart or less, and were 8 m wide or more.

**5. A log that's mended in place isn't read again, and the layer's report is saved without its passes.** This one is small, since it takes an edit that keeps the length, and a restart before `n` cures it.

Take the ticket's job with no breaks, and with `;` for `,` in lines 9 to 20 of roller.csv. Open it: 11% done, with "12 bad lines". Put the commas back, writing over the same file, as some editors do.

*Right:* 25% done and no bad lines, as a restart shows. The map depends on what the logs say, and not on when their lines arrive (rule 4).

*Seen:* it stays at 11% with 12 bad lines, even once the log has grown. `s` and `n` both save reports that have 4-20 m as not rolled. Filling in lines that were zero bytes goes unnoticed too.

### For the owner to decide

I saw each of these, and each could hurt a crew. README.md or NOTES.md gives the rule behind all but the last.
- **Moving records/ away undoes every layer, with no warning.** That's where the reports are, so someone may move it to hand them in. A bare layer 2 then opened as "Layer 1 · 100% has 1 pass" and "This layer is done." README.md says to keep the logs and the settings, but doesn't mention records/layers.json.
- **Extending road.csv at its start puts the sections' layers on the wrong ground.** With layer 2 begun on 0-20 m and 20 m added before it, the new, unrolled gravel became "Layer 1 · 100% has 1 pass", with no warning.
- **A right-angle corner can't be finished by rolling each leg straight through it.** On the 6 m road (0, 0), (30.5, 0), (30.5, 30), I rolled three lanes of each leg both ways, turning back 5 m or more beyond the corner. Two thirds of the width at 30-31 m stayed "not rolled", and the screen kept suggesting it. That ground only counts if the roller steers round the corner.
- **A log that's a link to a file outside the job's folder isn't read.** The screen says only "access is denied", and the reason is printed after `q`. A road.csv that's linked in the same way is refused. The same log works through `--truck`.
