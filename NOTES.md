# Notes

## Rules that must always hold
1. The artist's stencils are never altered. Suggestions are written separately.
2. Every proposed order uses each stencil exactly once, and respects the printer's required sequence.
3. No permitted order is closer to the drawing than the one that's called best.
4. Proofs match the plain version, pixel for pixel, and uninked pixels keep the exact paper color.
5. A gap is marked where a slip would open one between two inks, and paper that the artist left bare is never marked as one.
6. A job with a margin gives the same report and pictures, maps included, as that job with its margin erased by hand from every scan and the drawing. The one exception is recut/, whose stencils keep their ink in the margin.
7. The contrast never changes an order, a proof, a suggested overlap or what a recut adds.
8. Recutting only adds ink, never to a fixed stencil or where no stencil had any.
9. The recut proof is nowhere further from the best proof, in any channel, than `--recut` allows.
10. Running the command on recut/ gives just the pixels of recut-proof.png and recut-gaps.png.
11. A recut at 255, with no stencil fixed, leaves no gap.
12. Nothing but earlier results is ever removed or changed. After a run with `--replace` succeeds, the results in OUT are just those that it would have written to a new folder.
13. A run that ends before its orders are found removes nothing. One that's refused leaves OUT as it was, whether for a wrong command line, for an unusable job, or (with exit 1) because it would remove one of its job's own files, even just the drawing or job.json.
14. Orders are never compared for over five seconds without a warning. A job that's ordered within a second doesn't get the one about slowness.

## Other rules
**Reading a job**
- A job's pictures have to be inside its folder. A stencil's name can't be blank, be repeated, or have a slash or a control character, and an unknown field is refused.
- A color scan of a stencil is read by its brightness, and color profiles are ignored. What's transparent is uninked in a stencil, and is paper in the drawing.
- A scan's resolution is what its pHYs chunk says, or the first of them. No picture keeps it but those that README.md names.

**Proofs and orders**
- Colors are mixed on their sRGB values, and an ink's color is the one that it has at full strength. No ink acts as a glaze that darkens what's beneath it. Opacity and coverage are rounded to 255ths, and each channel is rounded after each ink.
- Orders that layer every pixel the same way count as one, so there may be fewer proofs than were asked for. Among those, and among ties, the stencil that job.json lists first goes first. Orders that differ only beneath an opaque ink count as different, so several proofs can be the same picture.
- The time spent comparing orders includes looking for a crowded spot, but not reading the pictures, waiting for another run or proofing a recut's one order. The warning about a crowded spot advises setting a margin. If finding the spot is itself slow, that warning follows the one about slowness.

**Gaps**
- Even a pale ink beneath a seam closes it, but an ink with an opacity of 0 neither opens nor closes a gap.
- A slip's gap needs ink all the way to the neighboring stencil, so a line of bare paper between two inks isn't a seam, unless their pixels touch across it at the corners. So a slanted line that's one pixel wide gets red on both sides.
- A pixel that two soft edges each half cover loses just a quarter when one slips, so the middle of such a seam isn't marked, and it takes a slip of 2 to open it.
- A pixel that's no more than a quarter inked is marked blue in gaps.png if the drawing differs from the paper there by the job's contrast or more in some channel, beyond what that much ink could account for. At the lowest few contrasts, rounding alone can mark a faintly inked pixel that matches the drawing.
- The report names pale inks, and stencils that may hide gaps, in job.json's order. It does so whether or not they have any seams, and whether or not any gap is hidden or found.

**Overlaps and recuts**
- A suggested overlap is solid ink, under whatever is more than a quarter covered, so it can show through a light tint. A soft seam can need a second, smaller cut once the first is scanned, which a recut's later rounds include.
- A pixel that a recut refuses is tried again if a later round suggests it. Its added pixels include those of a soft edge that were made solid.
- recut/job.json spells out every setting, including the defaults.

**The results' folder**
- The number in a file's name, as in overlap-4-sea.png, is the stencil's place in job.json. recut/job.json lists the stencils in the same order, so they keep their numbers.
- An earlier result's name has to have the same capitals, and K in the digits 0 to 9. Only a regular file can be one, and a link named recut is never followed.
- A save that's killed may leave a hidden draft, whose name ends in .saving~. That isn't a result, so `--replace` leaves it.
- Runs into one folder take turns, where the disk can lock a folder. A turn includes comparing the orders. Without `--replace`, the later run then fails.
