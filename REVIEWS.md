# Reviews

## 2027-01-08, at 59df961

I ran the built program in a terminal, and read its screens and reports.
- **Screens:** both, from 1 by 1 up, with keys during the `n` question, a failure across switches and resizes, a second screen, a hangup and a reopened layer.
- **Logs:** shuffled, doubled, cut short, rotated, linked, missing and a pipe, with odd dates and byte-order marks. Both sides of the roller's speed limit, the drying limit and the gap's time limit.
- **Roads:** about 4,600 made-up runs on curves, hairpins, rough surveys and bends of several corners.
- **The largest job** opens in 2 s. With a point of the center line every half meter, a 50 km road takes 10 s.

### Bugs

**1. Inside a bend of two unequal corners, a good run is called a gap, and its passes are lost.**

Points are meters east and north of 0°, 0°, so latitude is north / 110574.276 and longitude is east / 111319.4908.
- job.json is `{"road_width_m": 8, "drum_width_m": 2, "spray_width_m": 8, "target_passes": 1}`.
- The road is (0, 0), (25, 0), (31, 4.5), (11, 19.5). Its corners are 37 and 106 degrees, 7.5 m apart, and its first and last legs share no ground.
- The truck sprays along the center at 8 km/h, from 4 m before the start to 4 m past the end, with five reports a second.
- 200 s later the roller drives the inside lane, 3 m left: (-4, 3), (24, 3), (26, 4.5), (6, 19.5). It keeps to 3.6 km/h, with ten reports a second and no scatter.

*Right:* one pass on each of the 57 meters, and no gap. The drum crossed them all, slowly and on damp gravel (rules 1 and 8). NOTES.md also says that inside a corner the distance along the road doesn't leap.

*Seen:* the report gives the roller "1 gap", and has 24-27 m as not rolled.

    11111111........................  0-24 m
    ................................  24-27 m
    11111111........................  27-57 m

At least those meters are lost in both directions, at 2 to 20 reports a second, and on each line that I tried from 2.9 to 4 m left. So rolling the inside edge again doesn't finish the layer.

A bend of just 120 degrees, which README.md gave as tested, can do it too. With the road (0, 0), (25.5, 0), (29.33, 3.21), (16.83, 24.87), the route (-4, 3), (24.41, 3), (25.47, 3.89), (12.23, 26.83) and five reports a second, there's one gap and 26-28 m is lost. Of 3,000 random tight bends, with 2 to 5 corners and up to 180 degrees in all, on roads 6 or 8 m wide, 378 had a false gap or a lost pass in the inside lane. Even curves had none, and no run gained a pass.

**2. On a narrow screen, the `n` question hides that ground is drying.** This one is small.

Take the ticket's job with no breaks, watered 26 minutes ago, on the full screen at 50 columns by 10 lines. Line 3 says "Drying soon: 112 m²." Press `n`.

*Right:* the warning stays in view. That's rule 14, and README.md says that with the question open it needs just 6 lines.

*Seen:* the question covers the warning, and doesn't repeat it. At 60 columns only "Dryin" is left. At 30 by 6 it's lost on the compact screen too, with or without breaks.

### For the owner to decide

README.md or NOTES.md names each of these limits. I saw each one, and each could hurt a crew.
- **The compact screen hides a broken log.** With roller.csv removed, it doesn't change at all. After a restart it says "0% has 1 pass", and suggests ground that's already rolled, with no warning. It also drops "Water again: 172 m²", so ground that has dried out beyond the map's window isn't mentioned.
- **One stray position can earn passes, with no gap counted.** At one report a second, a parked roller's 1.2 m stray gave a meter two passes. A parked truck's 8 m stray watered 7 m, where 56 crossings of dry gravel then counted.
- **`n` doesn't wait for the logs.** A run that arrived after `n` was in neither the saved report nor the new layer. Reports dated a few seconds ahead of the clock made the new layer 2% done.
- **Emptying or rotating a log loses its work at the next restart.** With truck.csv emptied, 25% done became 0%.
