#!/usr/bin/env python3
# Runs the example with just one of its scans at 300 dpi.
import pathlib
import struct

from helpers.jobs import chunk, copy_example, save_png
from helpers.program import run

AT_300_DPI = chunk(b"pHYs", struct.pack(">IIB", 11_811, 11_811, 1))
HEADER_END = 33


def check(out):
    run("job", out)
    assert AT_300_DPI in pathlib.Path(out, "overlap-4-sea.png").read_bytes(), out
    assert b"pHYs" not in pathlib.Path(out, "overlap-5-sky.png").read_bytes(), out


copy_example("job")
sea = pathlib.Path("job/sea.png")
sea.write_bytes(sea.read_bytes()[:HEADER_END] + AT_300_DPI + sea.read_bytes()[HEADER_END:])
check("streamed")

# A palette makes the command read all of the pictures whole.
save_png("job/dusk.png", 600, [bytes(600)] * 420, chunk(b"PLTE", b"\xff" * 3), has_palette=True)
check("whole")
