#!/usr/bin/env python3
# Puts registration crosses in the corners of scans, and checks that a margin leaves them out.
import os
import pathlib
import shutil

from helpers.jobs import copy_example, files_in, numbered_stencil, read_settings, remove_folders
from helpers.jobs import save_png, save_settings, stored_rows
from helpers.program import refusal, run

WIDTH, HEIGHT = 600, 420
MARGIN = {"top": 28, "right": 28, "bottom": 28, "left": 28}


# These scans are gray, and their rows are unfiltered.
def read_scan(path):
    rows = stored_rows(path)
    return [bytearray(rows[at + 1:at + 1 + WIDTH]) for at in range(0, len(rows), 1 + WIDTH)]


def add_crosses(job):
    for stencil in read_settings(job)["stencils"]:
        rows = read_scan(f"{job}/{stencil['scan']}")
        for x, y in [(14, 14), (585, 14), (14, 405), (585, 405)]:
            for along in range(-10, 11):
                for across in range(-1, 2):
                    rows[y + across][x + along] = rows[y + along][x + across] = 0
        save_png(f"{job}/{stencil['scan']}", WIDTH, rows)


def set_fields(job, **fields):
    save_settings(job, read_settings(job) | fields)


# Runs a job into a new out/, and returns the files there, apart from those in recut/.
def results_of(job, *options):
    remove_folders("out")
    run(job, "out", *options, seconds=30)
    return {name: contents for name, contents in files_in("out").items() if not name.startswith("recut/")}


# The crosses change the example's best order, until they're in its margin.
copy_example("crossed")
plain, plain_recut = results_of("crossed"), results_of("crossed", "--recut", "32")
shutil.copytree("out/recut", "expected")
add_crosses("crossed")
assert run("crossed", "changed", seconds=30).splitlines()[2].endswith("sea, sky, sun, hills, boat, dusk")
set_fields("crossed", margin=MARGIN)
assert results_of("crossed") == plain

# Only the recut stencils keep the crosses.
assert results_of("crossed", "--recut", "32") == plain_recut
add_crosses("expected")
scans = sorted(path.name for path in pathlib.Path("expected").glob("?-*.png"))
assert len(scans) == 6
for name in scans:
    assert read_scan(f"out/recut/{name}") == read_scan(f"expected/{name}"), name

set_fields("crossed", margin={"left": 300, "right": 300})
assert "margin" in refusal("crossed", "refused") and not os.path.exists("refused")
set_fields("crossed", margin={"left": 300, "right": 299})
assert "report.txt" in results_of("crossed")

# Twelve stripes that share only their crosses would run out of memory without the margin.
copy_example("stripes")
stencils = []
for index in range(12):
    stripe = (b"\xff" * (30 + 45 * index) + bytes(30)).ljust(WIDTH, b"\xff")
    save_png(f"stripes/{index}.png", WIDTH, [stripe if 30 <= y < 390 else b"\xff" * WIDTH for y in range(HEIGHT)])
    stencils.append(numbered_stencil(index, [20 * index, 0x40, 0x60], 0.8))
set_fields("stripes", stencils=stencils, sequences=[])
plain = results_of("stripes")
add_crosses("stripes")
set_fields("stripes", margin=MARGIN)
assert results_of("stripes") == plain
