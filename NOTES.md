# Notes

## Rules that must always hold
README.md defines a pass, disruption and the drawn bound.
1. Every layer plays a whole number of passes, which fill the scene exactly, and the scene is no longer than the limit.
2. No frame disappears or changes order, and a frame that was drawn longer than another never ends up shorter than it in the same pass. That goes for a slack frame too.
3. A locked layer keeps its exact timing, and each pass of any other stays within its stretch.
4. I get the least disruptive fit within the drawn bound, or within the limit if none is that short. Of those that tie, I get the shortest scene, and each layer the number of passes that README.md's rules for ties pick. Fits within README.md's margin may count as equal.
5. I'm told that nothing fits only when no length up to the limit does with the passes that I allowed, and allowing uneven passes never loses me a fit.
6. A layer's passes differ by a tick at most, and only if I allowed it to be uneven. Passes of one length have the same timing. The steps from one long pass to the next differ by one pass at most, also across the scene's seam.
7. Without a slack frame, no other way to share a pass's ticks is less disruptive than mine. Counting only frames of one drawn length, the steps from one spare tick to the next differ by one frame at most, also across the pass's seam.
8. With a slack frame, every other frame has its nearest whole ticks in every pass, and at least one. An exact half goes up. The slack frame gets the rest of the pass.
9. The sheet covers the whole scene with no gap or overlap, and shows each frame for just as long as the fit says.
10. `--csv` never replaces a file that's neither empty nor a sheet.
11. A time that's refused as longer than the limit prints as longer. So a message for no fit rounds the limit down, and that time up.
12. The report and the CSV are in English, and so are their numbers, however the scene writes its own. The decimal mark is a point. Only the report's sentences separate thousands, as in "1,250 loops".

## Other rules that a user would notice
### The scene file
- A scene needs `tick` and `limit` lines even if options replace them, and each layer needs `lengths`, and `stretch` or `locked`. Nothing has a default.
- The file is UTF-8, and any of Unicode's line breaks ends a line, even a bare carriage return. No two layers may have the same name.
- To keep the arithmetic exact, a number has at most 12 digits, and as a fraction of a second its terms are at most a billion, as is the sum of a layer's lengths. Stretch is at most 100%.
- One repeat, such as `8x100`, makes at most 9,999 frames. A layer may have any number of repeats.

### The reasons for no fit
- If a layer has passes, but none within the limit, its reason is the first that applies: its stretch allows no whole number of ticks within the limit, it has more frames than the limit has ticks, or its slack frame would be too short. A stretch of 100% allows 0 ticks, so it never gets the first.
- If each layer fits by itself, but the locked layers repeat later than the limit, that's the only reason given. Failing that, the same goes for the locked and 0% layers together.

### What's printed and saved
- Frames are numbered from 1, and ticks from 0. A row of the sheet begins whenever any layer begins a frame.
- Times are printed to three places, and rounded to the nearest except under rule 11. Counts of ticks are exact. A year is 365 days.
- The CSV has commas between its cells, and a byte-order mark.
- `--csv` leaves a file that can't be read alone even if it's empty. A file that stops being empty or a sheet during the run is refused with exit code 2.
- If the report is redirected to the CSV's own file, as in `--csv out > out`, that file holds only the CSV, and the exit code is still 0.
