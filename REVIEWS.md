# Reviews

## 2027-01-09, at 5554629
One bug, of slowness without a warning. No wrong order, picture or count was found, and no panic.

### What was tried
- About 7,400 random jobs against a separate model, with up to eight stencils, every kind of PNG file, margins, sequences, ties, slips of up to 34 and recuts. All of their orders, differences, pictures and counts matched.
- `--replace` with odd names in OUT, the job inside OUT by links and other spellings, four runs at once, Ctrl-C part way, and the output piped into OUT and into another run.
- Scans that were cut short, damaged, used twice, reached by a link, or replaced during a run. job.json with a byte order mark, repeated fields and odd names.
- A3 jobs with grain, large slips and recuts, and grids of up to 64 overlapping stencils.

### Bug
**1. Nine grainy scans at the default levels take three minutes, with no warning.**
- Input: the A3 job that `STENCILS=9 make_job` writes (bench/make_job.c), with `blank`, `solid`, `sequences` and `slip` taken out of job.json. That's a printer's first run, before any levels are set.
- Right answer: a result in seconds, or else the warning that advises adjusting a noisy scan's blank level. README.md says that where overlapping stencils slow the comparison sharply, the command warns before it starts. The only unwarned case that it gives is about 35 stencils or more.
- What it did: it printed nothing for 175 seconds on four cores, and then gave its report. With the levels put back it takes 0.11 seconds. Eight stencils took 21 seconds, also in silence. Ten got the warning, and were stopped after two minutes.

### For the owner to decide
README.md or NOTES.md allows each of these, but they could hurt a printer. The worst come first.

1. **A run with `--replace` that doesn't finish leaves neither the old results nor the new.** Stopping the job of bug 1 after five seconds left a folder that had held a whole recut empty. With a folder named proof-4.png in OUT, `--proofs 4 --replace` exits with 1 only after the old results have gone. So does a stencil's name of 250 letters, which is too long for a file's. Should what can be foreseen be refused before anything is removed?
2. **A bare seam in a tint gets no mark and no caution.** Two bold inks (#c81e1e and #1428a0, opacity 0.9), at 27% coverage on white paper, fall 6 pixels short of each other where the drawing has them meet. The report says only that slips "open no gaps", and gaps.png has no blue. Pale solid inks hide the same seam, but the report names those.
3. **`--replace` removes a printer's own files that happen to fit a result's name.** recut/2027-01-08.png and "cut-2-test on kozo.png" both went, without a word. The ticket's names call for that, though it also says that photographs stay.
4. **Dozens of overlapping stencils can run on in silence.** Discs in a grid, each overlapping its eight neighbors, with a drawing in opaque paints up to 60 levels off the inks: 36 took 4 seconds, and 42, 49 and 64 were each stopped after 45. The sheets were at most 360 pixels square.
5. **A slanted bare line one pixel wide is taken for a seam.** Both sides get red, and a recut adds ink across it, under the other ink. The line itself stays bare. An upright line gets no marks.
6. **A soft seam can pass at a slip of 1.** Where two inks each half cover one column, the report says that no gaps open. At 2, the default, it's marked.

Also seen: a scan that's a link to outside the job's folder is rightly refused, but the message begins with advice to edit package.stet, which a printer can't use.
