# Notes

## Open questions
- **What does a measured opacity mean?** Here it's how much a solid layer hides of what's beneath it, and the color is the ink's at full strength. Colors are mixed on their sRGB values. A glaze that darkens what's beneath it, as yellow over blue makes green, would need another model and other measurements.
- **Is the required sequence a whole order?** Here it's any number of partial ones, such as "sky before hills before key". Other stencils may come between those that one names.
- **How large is a small placement error?** The job says, in pixels. One stencil moves at a time, against all the others, and none is rotated. To allow for two that slip in opposite directions, give twice the distance.

## Rules that must always hold
1. The artist's stencils are never altered. Suggestions are written separately.
2. Every proposed order uses each stencil exactly once.
3. Every proposed order respects the printer's required sequence.
4. No permitted order is closer to the drawing than the one that's called best.
5. Uninked pixels keep the exact paper color.
6. Proofs match the plain version, pixel for pixel.
7. A gap is marked where a slip would open one between two inks, and paper that the artist left bare is never marked.
