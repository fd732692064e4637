# inkorder
Proofs a layered stencil print in different ink orders, and shows where slightly misplaced stencils would leave gaps.

    stet build -o tmp/inkorder
    tmp/inkorder example tmp/proofs

The first folder is the job. The second gets the results, and has to be new or empty. `--proofs N` proofs the best N orders instead of three. The example prints:

    Closest to the drawing (0 is an exact match, and 255 is black against white):
    Proof        Difference  Order, first ink to last
    proof-1.png        1.91  sea, sky, dusk, sun, hills, boat
    proof-2.png        1.99  sea, sky, sun, dusk, hills, boat
    proof-3.png        2.12  sea, sky, sun, hills, dusk, boat

    In the best order, slips of up to 3 pixels open gaps (red in gaps.png):
    Stencil  Worst slip  Gap pixels  Proof
    sea      3 down           1,039  slip-4-sea.png
    sky      3 up             1,250  slip-5-sky.png
    hills    3 down           1,274  slip-3-hills.png

    These stencils need more overlap (red in their maps):
    Stencil  Extend under  Pixels  Map
    sea      hills, boat    1,059  overlap-4-sea.png
    sky      sun, hills     1,366  overlap-5-sky.png
    sun      hills              8  overlap-6-sun.png
    hills    boat              22  overlap-3-hills.png

Each file that it names is in the results' folder, and so is this text, as report.txt. The difference is a root mean square over all pixels. The exit code is 0 whether or not there are gaps, 1 if the job or a file can't be used, and 2 for a wrong command line.

## A job
A job's folder has job.json, the drawing and a scan of each stencil. The pictures are PNG files of any kind, all the same size and lined up with each other.

```json
{
  "paper": "#f7f1e3",
  "drawing": "drawing.png",
  "stencils": [
    {"name": "sky", "scan": "sky.png", "color": "#f5c676", "opacity": 0.85},
    {"name": "sun", "scan": "sun.png", "color": "#e44e30", "opacity": 0.88},
    {"name": "hills", "scan": "hills.png", "color": "#3a4668", "opacity": 0.93, "blank": 235, "solid": 30}
  ],
  "sequences": [["sky", "hills"]],
  "slip": 3
}
```

- `opacity` goes from 0 to 1, where the ink hides all that's beneath it.
- `blank` and `solid` are the scan's gray levels for no ink and full ink, and grays between them are soft edges. They default to 255 and 0, so black prints. Move them inward for a real scan, or its noise will print. If the openings are light, make `solid` the higher.
- Each of the optional `sequences` lists stencils that must be printed in that order. Others may come between them.
- `slip` is the largest placement error in pixels, 2 by default. At 300 dpi, 6 is half a millimeter. Each stencil is tried at every position within that distance.

A slip opens a **gap** where it pulls one ink away from another, and bares more than a quarter of a pixel. The stencil that's printed first is the one to extend, under the later one. If that ink is translucent, the overlap will show as a faint line.

## Speed
These are whole runs on four cores, for A3 prints at 300 dpi with grainy scans and a slip of 12. More than half of the time goes on reading the scans.

| Job | Scans | Time | Memory |
|-|-|-|-|
| Fourteen stencils | 148 MB | 0.28 s | 41 MB |
| Eleven, all with registration crosses | 122 MB | 0.21 s | 30 MB |

bench/make_job.c writes those jobs into the folder that it's run in. Its other settings are named in its code.

    cc -O2 bench/make_job.c -o tmp/make_job -lz -lm
    mkdir tmp/14 tmp/11
    (cd tmp/14 && ../make_job)
    (cd tmp/11 && STENCILS=11 CROSSES=1 SEED=2 ../make_job)

Memory goes by how much of the stencils is edge or shading, so it matters that `blank` and `solid` shut out the grain. With about 3% of each scan printing as specks, the fourteen stencils took 5 seconds and 570 MB.

If any picture has a palette, a transparent color, interlacing or fewer than 8 bits, all of them are read whole, which for such a job takes about a second and 300 MB. The pictures that are written are packed for speed, so they're larger than they could be.

The comparison is exact. Where many stencils overlap, as at a registration mark, it tries only the orders that the rest of the print hasn't ruled out. If the rest rules out few, it still slows down sharply: ten stencils that overlapped on one spot and nowhere else took a second and 310 MB, and each one more multiplies that by about their number. So the command warns of such a spot before it starts. Sequences cut the work down.

## What's proved
- Every order that the search returns uses each stencil exactly once, and respects the required sequences.
- The vector code that lays inks, on 32 pixels at a time, gives each exactly the color that the plain formula does, for whatever inks and coverage it's handed.
- In that code, a pixel that none of those inks covers has exactly the paper's color.
- The command only ever reads files, makes folders and saves files under unused names, so it can't alter a stencil. The results' folder is also checked at run time to be the only place that it writes.

## What's only tested
- That a proof's file matches the plain version from edge to edge. Storing and finding a stencil's coverage, skipping the stretches where nothing changes, and copying what two pictures share aren't proved.
- That the search finds an order, and the best ones, and that gaps and overlaps are in the right places. These and the proofs are compared with the plain version in src/plain.tests, on generated prints.
- That cutting the suggested overlaps closes every gap between hard edges, and doesn't change a print in opaque inks.
- Reading job.json and the scans, writing PNG files, the report's words, and marking what no stencil inks. The quick PNG reader is compared with the one that reads files whole.

Indexes and arithmetic are checked at run time wherever they aren't proved safe, apart from some sums in vector lanes and bit counts, which are too small to wrap.
