# Notes

## Open questions
- **What does a measured opacity mean?** Here it's how much a solid layer hides of what's beneath it, and the color is the ink's at full strength. Colors are mixed on their sRGB values. A glaze that darkens what's beneath it, as yellow over blue makes green, would need another model and other measurements.
- **Is the required sequence a whole order?** Here it's any number of partial ones, such as "sky before hills before key". Other stencils may come between those that one names.
- **How large is a small placement error?** The job says, in pixels. One stencil moves at a time, against all the others, and none is rotated. To allow for two that slip in opposite directions, give twice the distance.
- **Should registration marks count toward the best order?** Here every pixel does. So with a cross on every stencil, and little other overlap, eleven stencils take over 3 GB and twelve run out of memory, after a warning. The job could instead name a margin to leave out, and rule 4 would then be about the rest of the sheet.
- **Is a good order soon better than the best one late?** Here the search always runs to its end, in silence. One print of 36 stencils that all overlap their neighbors took a minute. It could instead stop at a time limit and say so, which would give up rule 4.
- **Should orders that give the very same picture count as one?** Here they don't if they differ beneath an opaque ink, so all three proofs can be identical. Showing only different pictures would hide that there's a choice.
- **Which faint seams matter?** A seam that falls short is neither red nor blue if its inks are pale, or sometimes if the scans' blur is wider than the slip. Nor is a seam between tints of a quarter or less. The report then says that there are no gaps. Lower limits would mark these, and more of a scan's noise too.
- **How should soft or shaded stencils be extended?** Here the suggestion is solid ink under whatever is more than a quarter covered, which would show through a light tint. A soft seam can also need a second, smaller cut once the first is scanned. The suggestion could instead be shaded, or a pixel wider.
- **Are inks that touch only at corners a seam?** Here they are, so a slanted line of bare paper that's one pixel wide gets red on both sides. It could instead be left alone, as an upright one is.

## Rules that must always hold
1. The artist's stencils are never altered. Suggestions are written separately.
2. Every proposed order uses each stencil exactly once.
3. Every proposed order respects the printer's required sequence.
4. No permitted order is closer to the drawing than the one that's called best.
5. Uninked pixels keep the exact paper color.
6. Proofs match the plain version, pixel for pixel.
7. A gap is marked where a slip would open one between two inks, and paper that the artist left bare is never marked as one.

## Other rules
- Orders that layer every pixel the same way count as one, so there may be fewer proofs than were asked for. Among those, and among ties, the stencil that job.json lists first goes first.
- Opacity and coverage are rounded to 255ths, and each channel is rounded after each ink.
- A color scan of a stencil is read by its brightness. Color profiles are ignored.
- What's transparent is uninked in a stencil, and is paper in the drawing.
- Gaps go by coverage, so even a pale ink beneath a seam closes it. An ink with an opacity of 0 neither opens nor closes one.
- A slip's gap needs ink all the way to the neighboring stencil, so a line of bare paper between two inks isn't a seam, unless their pixels touch across it at the corners.
- A pixel that two soft edges each half cover loses just a quarter when one slips, so the middle of such a seam isn't marked, and it takes a slip of 2 to open it.
- A pixel that's no more than a quarter inked is marked blue in gaps.png if the drawing differs from the paper there by 64 or more in some channel, beyond what that much ink could account for.
- A job's pictures have to be inside its folder. A stencil's name can't be blank, be repeated, or have a slash or a control character, and an unknown field is refused.
- The number in a file's name, as in overlap-4-sea.png, is the stencil's place in job.json.
- report.txt is saved last, so a folder without it is from a run that didn't finish.
