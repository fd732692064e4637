# inkorder
inkorder helps a printer spend less paper on trial proofs of a layered stencil print. You give it a scan of each stencil, the inks' colors and opacities, and the artist's drawing. It finds the ink orders that come closest to the drawing, makes a proof of each, and shows where a slightly misplaced stencil would leave a gap. It can also recut the stencils to close those gaps. Your scans are never altered.

## Running it
From this folder, build the command and run it on the example:

    stet build -o tmp/inkorder
    tmp/inkorder example tmp/proofs

The first folder is the [job](#making-a-job). The second gets the results, and has to be new or empty. The example prints:

    Closest to the drawing (0 is an exact match, and 255 is black against white):
    Proof        Difference  Order, first ink to last
    proof-1.png        1.91  sea, sky, dusk, sun, hills, boat
    proof-2.png        1.99  sea, sky, sun, dusk, hills, boat
    proof-3.png        2.12  sea, sky, sun, hills, dusk, boat

    In the best order, slips of up to 3 pixels open gaps (red in gaps.png):
    Stencil  Worst slip  Gap pixels  Proof
    sea      3 down           1,039  slip-4-sea.png
    sky      3 up             1,250  slip-5-sky.png
    hills    3 down           1,274  slip-3-hills.png

    These stencils need more overlap (red in their maps):
    Stencil  Extend under  Pixels  Map
    sea      hills, boat    1,059  overlap-4-sea.png
    sky      sun, hills     1,366  overlap-5-sky.png
    sun      hills              8  overlap-6-sun.png
    hills    boat              22  overlap-3-hills.png

There are three options:
- `--proofs N` proofs the best N orders instead of three.
- `--recut N` also makes [stencils with the overlaps cut](#recutting).
- `--replace` [removes the earlier results](#running-again), so that the folder needn't be empty.

The exit code is 0 whether or not there are gaps, 1 if the job or a file can't be used, and 2 for a wrong command line.

## Reading the results
Each file that the report names is in the results' folder, and so is the report itself, as report.txt.

- **proof-1.png** is the print in the best order, and the other proofs are the next best. A proof's difference from the drawing is a root mean square over all pixels.
- **gaps.png** is the best proof in pale gray. It's red where a slip would open a gap, and blue where the drawing has color but the stencils have little or no ink.
- **slip-4-sea.png** is the best proof after that stencil's worst slip.
- **overlap-4-sea.png** is that stencil, with the overlap that it needs in red.

### Gaps and overlaps
A slip opens a **gap** where it pulls one ink away from another, and bares more than a quarter of a pixel. The stencil that's printed first is the one to extend, under the later one. If that ink is translucent, the overlap will show as a faint line. An overlap map keeps its scan's resolution, if the file gives one, so it prints at true size.

### Grounds and varnishes
Gaps go by coverage, so a **ground** or a **varnish** hides those that it lies under or over, though a slip would still show there. Straight after its part on gaps, the report names any stencil that covers nearly all of the print:

    Gaps may be hidden by these stencils, which cover nearly all of the print: ground, varnish

That means nine tenths of the pixels that any stencil covers, where to cover one is to ink it by more than three quarters (192 of 255). Stencils whose opacity rounds to 0 are ignored, and at least three have to remain. A smaller ground isn't named, though it hides gaps too. To see the hidden gaps, give a varnish an `opacity` of 0, or leave a ground out and make its color the `paper`'s.

### Bare seams
Where two stencils fall well short of each other, there's a line of paper before anything slips. That's blue in gaps.png, as is anything else that the drawing colors and the stencils leave bare, or nearly so. So a print with no red can still have a bare seam.

An ink is **pale** if a solid layer of it changes every channel of the paper by less than the `contrast`, unless its opacity rounds to 0. A bare seam in such an ink may get no mark, so the report ends by naming any:

    Bare seams may go unmarked in these pale inks (try a lower "contrast"): rose, mist

Too low a contrast marks the drawing's own paper and grain. Whatever the contrast, light tints and wide blurs can still hide a seam.

## Making a job
A job's folder has job.json, the drawing and a scan of each stencil. The pictures are PNG files of any kind, all the same size and lined up with each other. This is example/job.json:

```json
{
  "paper": "#f7f1e3",
  "drawing": "drawing.png",
  "stencils": [
    {"name": "boat", "scan": "boat.png", "color": "#16182a", "opacity": 0.96},
    {"name": "dusk", "scan": "dusk.png", "color": "#94588e", "opacity": 0.55},
    {"name": "hills", "scan": "hills.png", "color": "#3a4668", "opacity": 0.93},
    {"name": "sea", "scan": "sea.png", "color": "#2b7690", "opacity": 0.9},
    {"name": "sky", "scan": "sky.png", "color": "#f5c676", "opacity": 0.85},
    {"name": "sun", "scan": "sun.png", "color": "#e44e30", "opacity": 0.88}
  ],
  "sequences": [["sky", "hills", "boat"]],
  "slip": 3
}
```

`paper` is the paper's color, and `drawing` is the drawing's file. Each of the `stencils` has a `name`, the file of its `scan`, and its ink's `color` and `opacity`. It may have levels too, or be fixed:

```json
{"name": "hills", "scan": "hills.png", "color": "#3a4668", "opacity": 0.93, "blank": 235, "solid": 30, "fixed": true}
```

- A `name` goes into the names of files, so it can have at most 200 bytes of UTF-8. That's 200 plain letters, and fewer in most other scripts.
- `opacity` goes from 0 to 1, where the ink hides all that's beneath it.
- `blank` and `solid` are the scan's gray levels for no ink and full ink, and grays between them are soft edges. They default to 255 and 0, so black prints. Move them inward for a real scan, or its noise will print. If the openings are light, make `solid` the higher.
- A stencil with `"fixed": true`, such as a screen that's already exposed, is never recut. That affects nothing else.

The job's other settings can all be left out:

- Each of the `sequences` lists stencils that must be printed in that order. Others may come between them.
- `slip` is the largest placement error in pixels, 2 by default. At 300 dpi, 6 is half a millimeter. Each stencil is tried at every position within that distance, while all the others stay put, and none is rotated. To allow for two that slip in opposite directions, give twice the distance.
- A `margin`, as in `"margin": {"top": 28, "right": 28, "bottom": 28, "left": 28}`, leaves out the edges of the sheet, such as registration marks that will be taped over. Each side is a whole number of pixels, 0 if it's left out, and at least one pixel has to remain. In the margin no stencil has any ink, and the drawing is bare paper. The pictures keep their full size, the difference is still averaged over the whole sheet, and a slip may carry ink into the margin.
- `contrast` is how much the drawing has to differ from the paper, in red, green or blue, for a pixel with little or no ink to be marked blue. It's a whole number from 1 to 255, and 64 by default. It never changes an order, a proof, a suggested overlap or what a recut adds.

## Recutting
Cutting the suggested overlaps once can leave gaps, and some of them may show through the ink above. `--recut N` makes finished stencils for the best order, and proofs them before anyone cuts. The scans are left as they are.

    tmp/inkorder example tmp/recut --recut 32

The usual results are still about the original stencils, and so are the report's lines on blue marks and hidden gaps. The report gains this:

    Recut for the best order, changing no pixel by more than 32 (recut-proof.png):
    Stencil  Pixels added  Map
    sea             1,031  cut-4-sea.png
    sky             1,498  cut-5-sky.png
    sun                 8  cut-6-sun.png
    hills              22  cut-3-hills.png
    Gap pixels: 4,769 before, 104 after (red in recut-gaps.png).
    Difference: 1.91 before, 2.02 after.

It works in rounds, until one adds nothing. Each finds the overlaps afresh, and takes the stencils from first printed to last. A suggested pixel becomes solid unless the print would then differ there from proof-1.png by more than N, in red, green or blue. A `fixed` stencil is never extended, and no other is extended in its place.

- **recut/** is a whole job that the command can run, with the same settings and the best order as its only sequence. Its stencils, such as 4-sea.png, are 8-bit gray, and black prints. They keep their ink in the `margin`, so registration marks survive.
- **recut-proof.png** and **recut-gaps.png** are that job's proof and its map of gaps.
- **cut-4-sea.png** is the original stencil, with all that was added in red. There's one for each stencil that grew.

A recut stencil and its cut map keep the scan's resolution, if its file gives one, so they print at true size.

**Choosing N.** It's a whole number from 0 to 255, and trades gaps that a slip might open for overlaps that always show. At 0 only what's completely hidden is cut. At 255 everything is, and no gap is left unless a stencil is fixed. A solid ink of opacity 0.8 lets through a fifth of any change beneath it, so 51 allows any overlap under it, and 26 is enough at 0.9. Soft edges and tints need more. Try 32, and look along the seams in recut-proof.png. Lower N if the overlaps show too much, or raise it if recut-gaps.png has red where it matters. For the example:

| N | 0 | 8 | 16 | 32 | 64 | 255 |
|-|-|-|-|-|-|-|
| Gap pixels left | 4,769 | 3,551 | 1,408 | 104 | 12 | 0 |
| Difference | 1.91 | 1.91 | 1.98 | 2.02 | 2.05 | 2.07 |

Try each N on the original job. A recut of recut/ is measured from its own proof, so the changes would add up.

**Blue seams aren't filled.** A recut never puts ink where no stencil had any, so stencils that fall short of each other still have to be mended by hand.

## Running again
With `--replace`, the results' folder needn't be empty. The earlier results there are removed, and the new ones take their place, so nobody cuts from a stale one.

    tmp/inkorder example tmp/recut --recut 16 --replace

Earlier results are the files with these names, where K is one or more digits, and NAME is any text that isn't empty:

- In the folder itself: report.txt, gaps.png, proof-K.png, slip-K-NAME.png, overlap-K-NAME.png, cut-K-NAME.png, recut-proof.png and recut-gaps.png.
- In its recut/: job.json, drawing.png and K-NAME.png. recut/ itself goes if that leaves it empty.

**They all go,** even those that this run doesn't write again, and those that you've retouched. Everything else stays, such as notes, photographs, links and other folders. If something that stays is in a new result's way, the run names it and exits with 1.

Nothing is removed until the job has been read and its orders have been compared, so a run that's stopped or runs out of memory before then leaves the earlier results whole. report.txt is removed first and saved last, so a folder that has it holds one whole run. A run that fails or is stopped in between doesn't bring the earlier results back.

A run is refused if it would remove one of its own job's files. So to proof tmp/recut/recut, give it another folder than tmp/recut, or copy it elsewhere first.

## Speed
These are whole runs on four cores, for A3 prints at 300 dpi with grainy scans and a slip of 12. More than half of the time goes on reading the scans.

| Job | Scans | Time | Memory |
|-|-|-|-|
| Fourteen stencils | 148 MB | 0.28 s | 41 MB |
| Eleven, all with registration crosses | 122 MB | 0.21 s | 30 MB |

Memory goes by how much of the stencils is edge or shading, so it matters that `blank` and `solid` shut out the grain. With about 3% of each scan printing as specks, the fourteen stencils took 5 seconds and 570 MB.

If any picture has a palette, a transparent color, interlacing or fewer than 8 bits, all of them are read whole, which for such a job takes about a second and 300 MB. The pictures that are written are packed for speed, so they're larger than they could be.

A recut reads them all whole too. The fourteen stencils recut in about a second and 350 MB, or with the specks in 6 seconds and 900 MB.

### Slow comparisons
The comparison of orders is exact. Where many stencils overlap, as at a registration mark, it tries only the orders that the rest of the print hasn't ruled out. If the rest rules out few, it still slows down sharply: ten stencils that overlapped on one spot and nowhere else took a second and 310 MB, and each one more multiplies that by about their number. So the command warns of such a spot before it starts. Sequences cut the work down, and marks in the `margin` cost nothing.

Dozens of stencils are quick to order if the drawing or the sequences settle their overlaps, as with colors under a key. But from about 35 that all overlap their neighbors, in inks that only roughly match the drawing, it can take a minute or much longer. So can nine grainy scans at the default levels, sixteen stencils in one translucent ink, or a patchwork of 24 colors.

Whatever the cause, a run that has spent three seconds comparing orders says so on standard error, unless it has warned of a crowded spot. The search still runs to its end.

    inkorder: warning: comparing orders is slow, and may take minutes or much longer. It helps to add sequences, or adjust a noisy scan's blank level.

## What's proved
The rules below hold for every print, of any size, whenever the command gets as far as an answer. "The plain version" is a slow formula for one pixel at a time, written apart from the code that it checks.

Each step is proved by itself, from the pixels that it's given to the pixels that it hands on. So every rule here also depends on reading the files, joining the steps and writing the pictures, which are among [what's only tested](#whats-only-tested).

**Stencils** (src/main.stet, src/scans.stet)
- The command only ever saves files under unused names, so it can't write over a stencil.
- Each gray in a scan becomes just the amount of ink that its `blank` and `solid` call for.

**Replacing** (src/main.stet, src/earlier.stet)
- Nothing is removed unless `--replace` was given, the job has been read without a failure, and the search for its orders has finished.
- Only what has one of the names under [Running again](#running-again) is removed, and recut/ itself if it's empty. A file of your own with such a name isn't safe.
- Each of those names is recognized as a result's.
- No file is removed before a check that it isn't one of the job's own.

**The margin** (src/margins.stet, src/scans.stet, src/streaming.stet)
- Erasing the margin blanks just its pixels, and leaves the rest of the picture as it was.
- No stencil has ink there.
- In a job that's read whole, as for a recut, the drawing is bare paper there.
- A margin is refused as too wide if it leaves no pixel, and only then.

**Orders** (src/sequence.stet, src/search.stet, src/piles.stet)
- An order is permitted if it uses each stencil exactly once and follows the sequences, and only then. Sequences are refused as contradictory only if no order could follow them.
- At least one order is proposed, and only permitted ones, with the closest first.
- Closeness is measured exactly, between the plain version and the drawing, over every pixel.
- No permitted order is closer to the drawing than the first.
- No better print is skipped: an order that's closer than the last one proposed prints exactly as one of them does.

**Pictures** (src/proofing.stet, src/report.stet)
- A proof matches the plain version from edge to edge.
- In a proof, a pixel that no stencil inks has exactly the paper's color.
- A slip's proof matches the plain version too, with that one stencil moved by that slip.
- gaps.png is red at just the gaps that were found, except where it's blue.

**Gaps** (src/gaps.stet, with the plain version in src/gap_rule.stet)
- A pixel is found to be a gap if some slip within the distance would open one there, and only then. That's for one stencil slipping at a time, without turning. A [bare seam](#bare-seams) isn't a gap by this rule, and nor is a seam [over a ground or under a varnish](#grounds-and-varnishes).
- A gap always lies between two inks: the one that slips, and another that's within the slip's reach.
- A pixel that no stencil inks is never red, though it may be blue.

**Recutting** (src/recutting.stet, src/stencil_writer.stet)
- A recut only makes pixels solid, and never in a fixed stencil or where no stencil had any ink.
- In the order that it was recut for, the print changes nowhere by more than N, in red, green or blue.
- When a stencil has its turn, just the suggested pixels that keep to those two rules become solid.
- A recut stencil's picture shows just its recut ink, and any that its scan has in the margin.

**Pale inks** (src/omissions.stet)
- An ink is found to be pale if its opacity doesn't round to 0 and a solid layer of it changes every channel of the paper by less than the contrast, and only then.

## What's checked at run time
- The results' folder is the only place that the command writes.
- A print has all of its bands, each of the right size, and as many stencils as its rules.
- Indexes and arithmetic, wherever they aren't proved safe. Some arithmetic in checksums, PNG filters and the packing of bits is unchecked, and only tested.

## What's only tested
Most of these are compared with a second plain version, in src/plain.tests, on generated prints. The tests in src/main.tests and src/command/ take jobs through the whole command, from their files to the results.

**Files, and joining the steps**
- Reading job.json, decoding PNG files, turning color scans to gray, and laying a transparent drawing on the paper. The quick PNG reader is compared with the one that reads files whole.
- Streaming, which is how most jobs are read, a band of rows at a time. It has to put each band of each scan in its place, in whatever order the cores take their turns.
- That the command passes each step the job's own stencils, sequences, slip, margin, contrast, fixed stencils and N, looks for gaps and recuts in the best order, and saves each picture under the right name.
- Compressing and writing PNG files, and keeping a scan's resolution.
- The report's words and the error messages.
- That the command finishes, and doesn't stop on a failed check.

**Replacing**
- That `--replace` removes every earlier result, leaves links and folders that have a result's name, and gives the files that a new folder would get.
- That the check for the job's own files finds them, and so keeps a stencil that has a result's name.
- That a folder with report.txt holds one whole run, after a kill, a power cut or a failing disk, or when several runs share it.

**The margin**
- That a streamed job's drawing is bare paper there.
- That a job with a margin gives the same report and pictures as one that's erased by hand, apart from recut/.

**Orders**
- Turning an order's closeness into the report's "Difference".
- That there are as many proposals as were asked for, that no two layer every pixel alike, and which of two equally close orders comes first.
- That the search takes few steps when the drawing or the sequences settle every overlap.
- The warnings about crowded spots and slow comparisons, and that one comes within five seconds.

**Gaps and bare seams**
- Which stencil should grow where, and the maps that show it. Cutting the suggested overlaps closes every gap between hard edges, and doesn't change a print in opaque inks.
- Which slip is a stencil's worst, and the counts of pixels.
- Which stencils are named as covering nearly all of the print.
- Marking in blue what has too little ink. A seam of bold inks that falls short is always red or blue, if the slip is wider than the scans' blur. A bare seam in one solid ink is blue unless that ink is pale. Blue can miss one in a pale ink or a light tint.
- That the contrast changes no order, proof, suggested overlap or recut stencil.

**Recutting**
- That a recut closes gaps, and leaves none at 255 with no stencil fixed.
- The choice of pixels to suggest, and that the rounds go on until nothing is added. A whole recut matches the plain version, though its later rounds look only near what was just added.
- That running the command on recut/ gives the pixels of recut-proof.png and recut-gaps.png.
- Writing recut/job.json and the cut maps.

## Working on it
`run`, in src/main.stet, gives the steps of a run in order, and NOTES.md lists the rules that a change has to keep. These two commands check the proofs and run the tests:

    stet prove --thorough
    stet test --thorough --scripts

A module's tests are beside it, and those of the whole command are in src/main.tests and src/command/. The scripts in test/ run the built program, with the helpers in test/helpers/. One more checks the warning on jobs that are too slow for those:

    PROGRAM=$PWD/tmp/inkorder slow/long_searches.py

bench/make_job.c writes the two jobs under [Speed](#speed) into the folder that it's run in. Its other settings are named in its code.

    cc -O2 bench/make_job.c -o tmp/make_job -lz -lm
    mkdir tmp/14 tmp/11
    (cd tmp/14 && ../make_job)
    (cd tmp/11 && STENCILS=11 CROSSES=1 SEED=2 ../make_job)
