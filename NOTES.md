# Notes

## Open questions
None.

## Rules that must always hold
1. The artist's stencils are never altered. Suggestions are written separately.
2. Every proposed order uses each stencil exactly once.
3. Every proposed order respects the printer's required sequence.
4. No permitted order is closer to the drawing than the one that's called best.
5. Uninked pixels keep the exact paper color.
6. Proofs match the plain version, pixel for pixel.
7. A gap is marked where a slip would open one between two inks, and paper that the artist left bare is never marked as one.
8. A job with a margin gives the same report and pictures as that job with its margin erased by hand, from every scan and the drawing. The one exception is recut/, whose stencils keep their ink in the margin.
9. The contrast never changes an order, a proof, a suggested overlap or what a recut adds.
10. Recutting only adds ink, never to a fixed stencil or where no stencil had any.
11. The recut proof is nowhere further from the best proof, in any channel, than `--recut` allows.
12. Running the command on recut/ gives just the pixels of recut-proof.png and recut-gaps.png.
13. A recut at 255, with no stencil fixed, leaves no gap.
14. After a run with `--replace` succeeds, the results in OUT are just those that it would have written to a new folder.
15. Nothing but earlier results is ever removed or changed.
16. A wrong command line or an unusable job leaves OUT as it was.
17. A run that would remove one of its own job's files, even just the drawing or job.json, is refused with exit 1, and leaves OUT as it was.
18. Orders are never compared for over five seconds without a warning. A job that's ordered within a second doesn't get the one about slowness.
19. A run that ends before its orders are found removes nothing.

## Other rules
- Colors are mixed on their sRGB values, and an ink's color is the one that it has at full strength. No ink acts as a glaze that darkens what's beneath it.
- The search always runs to its end, however long that takes.
- The time spent comparing orders includes looking for a crowded spot, but not reading the pictures, waiting for another run or proofing a recut's one order. If finding a crowded spot is itself slow, its warning follows the one about slowness.
- Orders that layer every pixel the same way count as one, so there may be fewer proofs than were asked for. Among those, and among ties, the stencil that job.json lists first goes first.
- Orders that differ only beneath an opaque ink count as different, so several proofs can be the same picture.
- Opacity and coverage are rounded to 255ths, and each channel is rounded after each ink.
- A color scan of a stencil is read by its brightness. Color profiles are ignored.
- What's transparent is uninked in a stencil, and is paper in the drawing.
- One stencil slips at a time, against all the others, and none is rotated. To allow for two that slip in opposite directions, give twice the distance.
- Gaps go by coverage, so even a pale ink beneath a seam closes it. An ink with an opacity of 0 neither opens nor closes one.
- The caution about hidden gaps names stencils in job.json's order, whether or not any gap is hidden or found. Ink in the margin doesn't count.
- A slip's gap needs ink all the way to the neighboring stencil, so a line of bare paper between two inks isn't a seam, unless their pixels touch across it at the corners. So a slanted line that's one pixel wide gets red on both sides.
- A pixel that two soft edges each half cover loses just a quarter when one slips, so the middle of such a seam isn't marked, and it takes a slip of 2 to open it.
- A suggested overlap is solid ink, under whatever is more than a quarter covered, so it can show through a light tint. A soft seam can need a second, smaller cut once the first is scanned. A recut goes on in rounds until one adds nothing, so it includes those.
- A pixel that's no more than a quarter inked is marked blue in gaps.png if the drawing differs from the paper there by the job's contrast or more in some channel, beyond what that much ink could account for. The contrast is from 1 to 255, and 64 by default. At the lowest few, rounding alone can mark a faintly inked pixel that matches the drawing.
- An ink is pale if its opacity, as rounded, isn't 0, and a solid layer of it changes every channel of the paper by less than the contrast. The report's last line names the pale inks in job.json's order, whether or not they have any seams.
- In a job's margin no stencil has ink, and the drawing is exactly the paper's color. A margin that leaves no pixel is refused.
- The warning about a crowded spot advises setting a margin.
- Each round of a recut finds the overlaps once, and then takes the stencils from first printed to last. A pixel that's refused is tried again if a later round suggests it.
- A recut's added pixels include those of a soft edge that were made solid.
- The report's lines on blue marks and on hidden gaps are about the original stencils, even after a recut.
- recut/job.json lists the stencils in the job's own order, so they keep their numbers. It spells out every setting, including the defaults.
- A scan's resolution is what its pHYs chunk says, or the first of them. Only its overlap map, its recut stencil and its cut map keep it.
- A cut map leaves out the margin's ink, as an overlap map does.
- A job's pictures have to be inside its folder. A stencil's name can't be blank, be repeated, or have a slash or a control character, and an unknown field is refused.
- The number in a file's name, as in overlap-4-sea.png, is the stencil's place in job.json.
- report.txt is removed first and saved last, so a folder that has it holds one whole run. A run that fails or is stopped in between doesn't bring the earlier results back.
- Earlier results are known by their names alone, with the same capitals, and K in the digits 0 to 9. Only a regular file can be one, so a link stays whatever its name, and a link named recut is never followed.
- Runs into one folder take turns, where the disk can lock a folder. A turn includes comparing the orders. Without `--replace`, the later run then fails.
- A save that's killed may leave a hidden draft, whose name ends in .saving~. That isn't a result, so `--replace` leaves it.
