# Reviews

## 2027-01-09, at 5554629
One bug, of slowness without a warning. No wrong order, picture or count was found, and no panic.

### What was tried
- About 7,400 random jobs against a separate model, with up to eight stencils, every kind of PNG file, margins, sequences, ties, slips of up to 34 and recuts. All of their orders, differences, pictures and counts matched.
- `--replace` with odd names in OUT, the job inside OUT by links and other spellings, four runs at once, Ctrl-C part way, and the output piped into OUT and into another run.
- Scans that were cut short, damaged, used twice, reached by a link, or replaced during a run. job.json with a byte order mark, repeated fields and odd names.
- A3 jobs with grain, large slips and recuts, and grids of up to 64 overlapping stencils.

### Bug
**1. Nine grainy scans at the default levels take three minutes, with no warning.**
- Input: the A3 job that `STENCILS=9 make_job` writes (bench/make_job.c), with `blank`, `solid`, `sequences` and `slip` taken out of job.json. That's a printer's first run, before any levels are set.
- Right answer: a result in seconds, or else the warning that advises adjusting a noisy scan's blank level. README.md says that where overlapping stencils slow the comparison sharply, the command warns before it starts. The only unwarned case that it gives is about 35 stencils or more.
- What it did: it printed nothing for 175 seconds on four cores, and then gave its report. With the levels put back it takes 0.11 seconds. Eight stencils took 21 seconds, also in silence. Ten got the warning, and were stopped after two minutes.

### For the owner to decide
README.md or NOTES.md allows each of these, but they could hurt a printer. The worst come first.

1. **A run with `--replace` that doesn't finish leaves neither the old results nor the new.** Stopping the job of bug 1 after five seconds left a folder that had held a whole recut empty. With a folder named proof-4.png in OUT, `--proofs 4 --replace` exits with 1 only after the old results have gone. So does a stencil's name of 250 letters, which is too long for a file's. Should what can be foreseen be refused before anything is removed?
2. **A bare seam in a tint gets no mark and no caution.** Two bold inks (#c81e1e and #1428a0, opacity 0.9), at 27% coverage on white paper, fall 6 pixels short of each other where the drawing has them meet. The report says only that slips "open no gaps", and gaps.png has no blue. Pale solid inks hide the same seam, but the report names those.
3. **`--replace` removes a printer's own files that happen to fit a result's name.** recut/2027-01-08.png and "cut-2-test on kozo.png" both went, without a word. The ticket's names call for that, though it also says that photographs stay.
4. **Dozens of overlapping stencils can run on in silence.** Discs in a grid, each overlapping its eight neighbors, with a drawing in opaque paints up to 60 levels off the inks: 36 took 4 seconds, and 42, 49 and 64 were each stopped after 45. The sheets were at most 360 pixels square.
5. **A slanted bare line one pixel wide is taken for a seam.** Both sides get red, and a recut adds ink across it, under the other ink. The line itself stays bare. An upright line gets no marks.
6. **A soft seam can pass at a slip of 1.** Where two inks each half cover one column, the report says that no gaps open. At 2, the default, it's marked.

Also seen: a scan that's a link to outside the job's folder is rightly refused, but the message begins with advice to edit package.stet, which a printer can't use.

## 2027-01-09, second review, at 631b799
Two bugs, both of slowness without a warning, and both with far fewer stencils than README.md allows for. No wrong order, picture or count was found, and no panic. The first review's bug and questions are still open.

### What was tried
- Kinds of artwork, for time and memory, some at A3: patchworks, posterized pictures, halftones, reduction prints, grainy blends, and several stencils in one ink. Recuts of some at ten values of N, and slips of up to the largest allowed.
- About 10,400 scans with unusual packing: each zlib strategy, flushes, small windows, tiny or empty chunks, and rows of up to 33,000 pixels. Half were damaged behind good chunk checksums. Each sound one gave an exact proof, and each damaged one was refused by name.
- Options before the folders, odd folder names, and edge values in job.json, with recut/ run again for odd opacities and names.
- `--replace` on a job's own files that also have hard links, a single core, a limit of 64 open files, and a full standard output.

### Bugs
Both jobs are 600 pixels square, on white paper, with no sequences or other settings. `r` is Python's `random.Random(seed)`. The seeds of each were timed side by side, on four cores.

The right answer to both is a result in seconds, or else a warning before the work starts. README.md gives just one case that's slow with no warning: "from about 35" stencils, "in inks that only roughly match the drawing".

**1. Sixteen stencils in one translucent ink take up to eight minutes, with no warning.**
- Input: a print that builds up its tones in one gray. Each stencil is #202020 at opacity 0.3, and has five discs, centered at `r.randrange(600), r.randrange(600)`. Coverage is `min(1, (50 - distance) / 4)` from the nearest center, and never below 0. The drawing is those inks laid on the paper, and rounded once at the end. At most seven stencils share a pixel.
- What it did: seeds 1, 2 and 3 printed and saved nothing for 474, 359 and 57 seconds. Then each gave three proofs with the same Difference, such as 0.30. Fourteen stencils took up to 23 seconds.
- The same stencils take 0.02 seconds in sixteen different grays, or in one required sequence, which changes the Difference by 0.01 at most.

**2. A patchwork of 24 colors takes up to three minutes, with no warning.**
- Input: 24 inks at opacity 0.8, with `r.randrange(256)` for each channel. Then 20 by 20 squares of 30 pixels, row by row, each on stencil `r.randrange(24)`, and cut one pixel too large all round. The drawing has the squares edge to edge, each in just the color that its ink prints. At most four stencils share a pixel.
- What it did: seeds 1, 2 and 3 were silent for 197, 15 and 64 seconds. With 22 inks, two of the three were stopped after 15 seconds. With 18, none took over 0.4.

### For the owner to decide
README.md or NOTES.md allows each of these, but they could hurt a printer. The worst comes first.

1. **A ground or a varnish over the whole sheet hides every gap.** Put the example on #101010 paper, over a solid, opaque ground of its old paper's color, #f7f1e3. Slips would open the same cream lines as before. But the report goes from 4,769 gap pixels to "open no gaps", never cautions about the ground, and `--recut 32` adds nothing. On the example's own paper, a white varnish of opacity 0.01 also gives "open no gaps". It's named as pale, but the advice to lower the contrast can't bring back an overlap. Should the report say when one stencil covers the seams of others?
2. **An overlap map loses its scan's resolution.** With sea scanned at 300 dpi, cut-4-sea.png says so, but overlap-4-sea.png gives none, so it may print at the wrong size. Without `--recut`, that's the only map there is to cut from.
