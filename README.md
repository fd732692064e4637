# inkorder
Proofs a layered stencil print in different ink orders, and shows where slightly misplaced stencils would leave gaps.

    stet build -o tmp/inkorder
    tmp/inkorder example tmp/proofs

The first folder is the job. The second gets the results, and has to be new or empty. `--proofs N` proofs the best N orders instead of three. The example prints:

    Closest to the drawing (0 is an exact match, and 255 is black against white):
    Proof        Difference  Order, first ink to last
    proof-1.png        1.91  sea, sky, dusk, sun, hills, boat
    proof-2.png        1.99  sea, sky, sun, dusk, hills, boat
    proof-3.png        2.12  sea, sky, sun, hills, dusk, boat

    In the best order, slips of up to 3 pixels open gaps (red in gaps.png):
    Stencil  Worst slip  Gap pixels  Proof
    sea      3 down           1,039  slip-4-sea.png
    sky      3 up             1,250  slip-5-sky.png
    hills    3 down           1,274  slip-3-hills.png

    These stencils need more overlap (red in their maps):
    Stencil  Extend under  Pixels  Map
    sea      hills, boat    1,059  overlap-4-sea.png
    sky      sun, hills     1,366  overlap-5-sky.png
    sun      hills              8  overlap-6-sun.png
    hills    boat              22  overlap-3-hills.png

Each file that it names is in the results' folder, and so is this text, as report.txt. The difference is a root mean square over all pixels. The exit code is 0 whether or not there are gaps, 1 if the job or a file can't be used, and 2 for a wrong command line.

## A job
A job's folder has job.json, the drawing and a scan of each stencil. The pictures are PNG files of any kind, all the same size and lined up with each other.

```json
{
  "paper": "#f7f1e3",
  "drawing": "drawing.png",
  "stencils": [
    {"name": "sky", "scan": "sky.png", "color": "#f5c676", "opacity": 0.85},
    {"name": "sun", "scan": "sun.png", "color": "#e44e30", "opacity": 0.88},
    {"name": "hills", "scan": "hills.png", "color": "#3a4668", "opacity": 0.93, "blank": 235, "solid": 30}
  ],
  "sequences": [["sky", "hills"]],
  "slip": 3
}
```

- `opacity` goes from 0 to 1, where the ink hides all that's beneath it.
- `blank` and `solid` are the scan's gray levels for no ink and full ink, and grays between them are soft edges. They default to 255 and 0, so black prints. Move them inward for a real scan, or its noise will print. If the openings are light, make `solid` the higher.
- Each of the optional `sequences` lists stencils that must be printed in that order. Others may come between them.
- `slip` is the largest placement error in pixels, 2 by default. At 300 dpi, 6 is half a millimeter. Each stencil is tried at every position within that distance.

A slip opens a **gap** where it pulls one ink away from another, and bares more than a quarter of a pixel. The stencil that's printed first is the one to extend, under the later one. If that ink is translucent, the overlap will show as a faint line.

## Speed
Eight stencils on an A3 sheet at 300 dpi, with no sequence and a slip of 6, take about 3 seconds and 900 MB on four cores.

The comparison is exact, so it slows down sharply as more stencils overlap with no sequence between them. Ten on one spot took 2 seconds, and eleven took 2.5 GB, so the command warns of such a spot before it starts. Erase registration marks from the scans. Sixteen stencils that overlapped here and there took under a second, and twenty hadn't finished after forty seconds. Sequences cut the work down.

## What's proved
- Every order that the search returns uses each stencil exactly once, and respects the required sequences.
- For any order, the vector loops give each pixel of a proof exactly the color that the plain formula does.
- In a proof, a pixel that no stencil covers has exactly the paper's color.
- The command only ever reads files, makes folders and saves files under unused names, so it can't alter a stencil. The results' folder is also checked at run time to be the only place that it writes.

## What's only tested
- That the search finds an order, and the best ones, and that gaps and overlaps are in the right places. These are compared with the plain version in src/plain.tests, on generated prints.
- That cutting the suggested overlaps closes every gap between hard edges, and doesn't change a print in opaque inks.
- Reading job.json and the scans, writing PNG files, the report's words, and marking what no stencil inks.

Indexes and arithmetic are checked at run time wherever they aren't proved safe.
