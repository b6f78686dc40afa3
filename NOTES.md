# Notes

## Open questions
- **What do the machines' loggers write?** The spec names no format. The program reads CSV with a time, a latitude and a longitude, and for the truck whether the spray is on.
- **Where are the antennas?** A position is taken as the middle of the drum or of the spray bar. There's no correction for an antenna that's mounted elsewhere.
- **What are the crew's limits?** The spec gives no numbers, so each job sets its own. The defaults (6 passes, 5 km/h, 30 minutes to dry, a gap at over 3 s or 15 m) are guesses for an engineer to confirm.
- **Does gravel arrive damp?** It's taken as dry until the truck has watered it in this layer.

## Rules that must always hold
1. A patch gains one pass each time the drum crosses it, however many reports fall on it. A parked roller gains nothing.
2. A pass doesn't count if it was too fast, or if the gravel wasn't damp: not yet watered, or past the drying limit.
3. A gap in a log is never painted, as rolled or as watered.
4. The map depends on what the logs say, and not on when or in what order their lines arrive.
5. Ground that's short of passes is never shown as done, however far the map is zoomed out.
6. While any damp patch is short of passes, a strip is suggested, and it takes in the one that dries first.
7. A new layer starts bare, and only once the old layer's report is saved. No report is ever overwritten.
