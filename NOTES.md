# Notes

## Rules that must always hold
1. A patch gains one pass each time the drum crosses it, however many reports fall on it. So a slow, unbroken run along damp gravel gives each meter just one pass, on any road that doesn't meet or overlap itself, but for the three very tight shapes that README.md names. A parked roller gains nothing, even there.
2. A pass doesn't count if it was too fast, or if the gravel wasn't damp: not yet watered, or past the drying limit.
3. A gap in a log is never painted, as rolled or as watered.
4. The map depends on what the logs say, and not on when or in what order their lines arrive. But an edit to a log's earlier lines may go unnoticed until a restart.
5. Ground that's short of passes is never shown as done, however far the map is zoomed out.
6. While any damp patch in the selected section is short of passes, a strip is suggested. It stays inside that section, and takes in the patch there that dries first.
7. A new layer starts bare, and only once the old layer's report is saved. No report is ever overwritten.
8. A roller that keeps well under the speed limit gets its passes, however often its logger reports, and one that's well over it gets none. As far as the reports can show them, a stray position earns no pass, and neither a wait nor turning back excuses a dash. README.md gives the margins.
9. A crossing that the truck could only have made at over `max_spray_kmh`, going by each step with 20 cm to spare, waters nothing. A truck that keeps to that speed, with positions good to 10 cm, loses no watering to it, however often it reports.
10. Sections don't affect each other. Beginning a layer in one changes no patch in any other, then or after a restart, even with a machine partway across one. Adding, moving or removing a break never changes a patch's layer, water or passes.
11. While a patch is drying anywhere on the road, the screen says so in words, whether it's full or compact. From 30 columns by 6 lines up, no question or other warning hides that.
12. Switching screens changes only the layout: no patch, selection, scroll, zoom, report or record. A failure shows on either screen, and switching doesn't dismiss it.
13. When the screen says that a layer began, it's recorded in the job that was opened, and no other recorded layer, in any job, is lost.

## Other rules

### The road
- A patch is 1 m long and 0.25 m wide. A last piece of road that's under 1 m isn't mapped. Each width is 0.5 to 50 m.
- A point of the center line that's within 0.5 m of the one before is skipped, as if it repeated it. The road still ends at the last point.
- A position is measured from the nearest part of the center line. Close inside a bend, its distance along the road runs up to about four times as fast as the machine, and doesn't leap from one leg to the other.
- Where a corner's legs have many points, that distance slips back as a machine passes the middle: by about 15 cm if it's 2 m inside a right angle, 30 cm at 120 degrees, and never over 80 cm.
- The center line carries straight on past both ends, so a corner that's close to one is measured like any other. It doesn't take the ground of a part of the road that has doubled back.
- The settings and the road are read at the start, and apply to the whole of each current layer.

### Logs
- A log's line is read once it ends in a newline. One that can't be read is skipped and counted, and the reports on either side are joined unless they make a gap.
- Of two reports from one machine with the same time, the first to be read is kept. That's an exception to rule 4.
- Drying and new layers go by the computer's clock. A report that's dated ahead of it waits for its time, with a warning if that's over 10 s away. If a layer begins meanwhile, it goes to that layer.
- A log that's replaced or cut short loses nothing from the screen until a restart.
- A step is also a gap if it's over `max_gap_m` along or across the map, or if it's a meter or more along the map and that's over five times its length on the ground. That happens where a road doubles back.
- A truck's step, and what its top speed covers in that time, are each rounded to a millimeter. Exactly 20 cm beyond is allowed, and so is any speed with the spray off at either end. A step that's a gap for several reasons is counted once.

### Passes and water
- The drum and the spray bar are taken as square to the road. One crosses a patch by going in at one end and out at the other, covering the patch's middle at both, and moving over 20 cm on the ground. So the meter in which a roller turns back gets no pass, and driving straight across the road paints nothing.
- A pass or a watering is timed when the bar leaves the patch. Exactly at the speed limit, the drying limit or a gap's limit is allowed.
- Gravel is dry until the truck has watered it in this layer, which it does between two reports only if the spray is on in both. Watering again restarts the drying time, and keeps the passes that have counted.
- Speed is measured over the ground, in a straight line across one report's step or as many as fit in a second. If uneven reports make that so short that it could be scatter on a roller 1 km/h to either side of the limit, the line across one more step decides. Speeding over any part of a patch spoils that pass.
- A single step of a meter or more, at over twice the limit, is a stray, and is too fast whatever the second's average.
- Within a second of a wait or of turning back, each shorter stretch up to the latest report is judged too. It's a dash, and too fast, if it's over the limit, and more than 20 cm beyond what 1 km/h under the limit would cover. A wait is a second in which the roller gains 20 cm or less.
- A roller that comes up to a turn too fast is still too fast a meter back from it, for up to a second, unless the reports since the turn rule out 1 km/h over the limit.
- A step is judged from the reports up to it. The map doesn't run behind to wait for later ones.

### Layers and sections
- Breaks are written with no decimal point, and are strictly rising, over 0 and under the mapped length.
- A job opens on the section that's nearest to the roller, and only `[` and `]` select another.
- Each meter keeps the layers that were begun on it, if the breaks or road.csv change. A layer that was begun without breaks belongs to the whole road, including meters that are added later.
- A report that's dated up to a layer's start paints nothing in that layer, so nor does a crossing that was under way then.
- A layer that's begun in a section keeps the earlier reports, for the other sections, the machines' positions and the roller's speed. One that's begun without breaks sets them all aside, though the roller's last one still picks the section to open on.
- A gap is counted for a section if both of its reports are dated after the start of that section's layer, wherever on the road they are.

### Records
- To reopen a layer, quit and remove the start of the one that followed it from JOB/records/layers.json. For a layer that was begun in a section, that's the last entry in `section_starts` with those meters, and all of its meters reopen, whatever the breaks are now. For one that was begun without breaks, it's the last time in `starts`, once any later entries in `section_starts` are gone.
- Only one screen can have a job open at a time. If records/ is replaced, a second can open it, and then only that one can save.
- If layers.json gains a layer that the screen doesn't know of, `n` saves its report, but begins no layer until the job is reopened. If it loses one, `n` puts that back.
- If a disk fails just as a new layer is recorded, the screen goes by what the disk then holds, and warns if a power cut may undo the layer. If it can't be read either, or a folder moves just then, the screen says "No new layer", though a restart may find that it began. After a disk's failure, trying again settles it.
- Logs in a folder that has taken the job's place paint nothing, and show as unreadable.

### The screen
- A cell that stands for several patches shows their fewest passes, and their most urgent state: drying, dried out, damp, not watered, and then done.
- A machine whose log has gone silent isn't drawn on the map.
- A cell with over 9 passes shows `+` until it's done. The `=` key zooms in, as `+` does.
- With breaks, the map and the overview each have a line of marks, so the map needs a screen that's two lines taller. A break is marked over the cell that has the meter after it.
- If other sections are drying, the warnings begin with the one that dries first, or on a tie the lowest. If all three warnings don't fit on their line, "Water again" goes on a second one.
- The question about a new layer repeats both drying warnings, on either screen. To fit them and its keys, it drops its blank lines, and then cuts its explanation short.
- A job always opens on the full screen, and resizing doesn't change the choice. Every key works on both.
- The compact screen has just the heading, the suggestion and the map. The heading ends in any warning about logs and then any about another section's drying, and the suggestion in any about the selected section's.
- To fit there, a warning is shortened to "Check logs.", and then to "Drying elsewhere." or "Drying." After that the line's text is cut. If there's room for only one warning, it's the one about drying.
- A notice covers as many of the compact screen's last lines as it needs, and the map doesn't move. A failure does the same on a full screen that's too short for all of its text. A notice is cut short rather than cover the lines that say what's drying.
- A failure stays until Esc dismisses it. Any other notice stays for 5 s, which switching screens doesn't restart.
