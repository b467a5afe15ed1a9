# Notes

## Rules that must always hold
1. Every layer plays a whole number of passes of its loop, which fill the scene exactly, and the scene is no longer than the limit.
2. No frame disappears or changes order, and a frame that was drawn longer than another in its loop never ends up shorter than it in the same pass. A pass in which a slack frame would break this doesn't fit.
3. A locked layer keeps its exact timing.
4. No loop is stretched or shrunk by more than its artist allows. Stretch limits each whole pass by itself, and not the mean of the passes. A single frame may change by more.
5. I'm never offered a scene longer than the drawn bound when one within it fits. My fit is the least disruptive within the drawn bound, or within the limit if none is that short. I'm told that nothing fits only when no length up to the limit does with the passes that I allowed. The drawn bound is the exact repeat time as drawn, plus the smallest stretch that any layer allows, where a locked layer counts as 0%.
6. The sheet covers the whole scene with no gap or overlap, and shows each frame for just as long as the fit says.
7. A layer's passes differ by a tick at most, and only if I allowed it to be uneven. Passes of one length have the same timing.
8. Disruption is the sum, over the layers, of the mean squared relative change of a layer's frames, with each frame weighted by its length as drawn. An uneven layer counts the mean of its passes. Fits that differ by no more than README.md's margin may count as equal.
9. I'm never offered a longer scene than the shortest of the least disruptive fits that compete. Of a layer's least disruptive numbers of passes for that scene, I get the largest with equal passes. If none has those, I get the one whose mean pass is nearest the drawn loop's length, and then the larger.
10. Among a pass's equal frames, the steps from one spare tick to the next differ by one frame at most, also across the seam. A step counts only the frames of that drawn length. A layer with a slack frame has no spare ticks.
11. Unless my layer has a slack frame, no other way to share a pass's ticks among its frames is less disruptive than mine.
12. The report and the CSV are in English, and so are their numbers, however the scene writes its own. The decimal mark is a point. The report's sentences count loops and ticks with commas between thousands, as in "1,250 loops", and its tables, its lists of passes and the CSV don't separate thousands.
13. The steps from one long pass to the next differ by one pass at most, also across the scene's seam.
14. Allowing uneven passes never loses me a fit.
15. In a layer with a slack frame, every other frame has its nearest whole ticks, and at least one, in every pass, whatever the scene's length. An exact half goes up. The slack frame gets the rest of the pass.
16. `--csv` never replaces a file that's neither empty nor a sheet.
17. A time that's refused as longer than the limit prints as longer.

## Other rules that a user would notice
- A scene needs `tick` and `limit` lines even if options replace them, and each layer needs `lengths`, and `stretch` or `locked`. Nothing has a default.
- A locked frame that isn't a whole number of ticks means that nothing fits. It's never rounded.
- If a layer has passes, but none within the limit, its reason is the first that applies: its stretch allows no whole number of ticks within the limit, it has more frames than the limit has ticks, or its slack frame would be too short. A stretch of 100% allows 0 ticks, so it never gets the first.
- If each layer fits by itself, but the locked layers repeat later than the limit, that's the only reason given. Failing that, the same goes for the locked and 0% layers together.
- If a frame is much shorter than a tick, it still gets one, and the loop's other frames give up the time, or just its slack frame if it has one.
- Frames are numbered from 1, and ticks from 0. A row of the sheet begins whenever any layer begins a frame.
- Printed times are rounded to three places. In a message for no fit, the limit is rounded down, and a loop or a repeat time that's refused as longer is rounded up. Every other time goes to the nearest. The tick counts are exact. A year is 365 days.
- In the scene file and the options, a point or a comma in a number is always a decimal mark, and never separates thousands.
- The file is UTF-8, and `#` starts a comment anywhere, even in a name. Any of Unicode's line breaks ends a line, even a bare carriage return. No two layers may have the same name.
- To keep the arithmetic exact, a number has at most 12 digits, and as a fraction of a second its terms are at most a billion, as is the sum of a layer's lengths. Stretch is at most 100%.
- One repeat, such as `8x100`, makes at most 9,999 frames. A layer may have any number of repeats.
- The CSV has commas between its cells, and a byte-order mark. It's saved whole or not at all.
- `--csv` leaves a file that can't be read alone even if it's empty. A file that stops being empty or a sheet during the run is refused too, with exit code 2.
