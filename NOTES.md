# Notes

## Open questions about the spec
- **Does the allowed stretch limit the loop, or each frame?** Taken as the loop. At 60 Hz, one tick is a sixth of a 100 ms frame, so 5% of each frame would allow no change at all. A single frame can therefore change by more than the stretch, and the report shows by how much.
- **May a loop's passes differ from each other?** Taken as no. Each layer gets one new list of frame lengths, which its artist can type back in. Letting passes differ by a tick would find more fits.
- **What is "least disruptive"?** Taken as the least sum, over the layers, of the mean squared relative change of a layer's frames, with each frame weighted by its length as drawn. So several small changes beat one large one, and every layer counts the same.

## Rules that must always hold
1. Every layer completes a whole number of loops in the scene, and the scene is no longer than the limit.
2. No frame disappears or changes order.
3. A locked layer keeps its exact timing.
4. No loop is stretched or shrunk by more than its artist allows.
5. The fit that I get is the least disruptive one, and I'm told that nothing fits only when nothing does.
6. The sheet covers the whole scene with no gap or overlap, and shows each frame for just as long as the fit says.
