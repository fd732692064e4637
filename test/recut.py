#!/usr/bin/env python3
# Recuts the example, and an A3 job of fourteen stencils, and runs the command on what it makes.
import os
import pathlib
import re

from helpers.jobs import copy_example, numbered_stencil, remove_folders, save_png, save_settings
from helpers.program import run


def read(name):
    return pathlib.Path(name).read_bytes()


# Returns the report's lines on the recut, once the rest has been compared with two plain runs.
def recut(job, limit):
    remove_folders("usual", "out", "again")
    usual, report = run(job, "usual"), run("--recut", str(limit), job, "out")
    assert report.startswith(usual + "\n") and read("out/report.txt") == report.encode(), report
    for name in os.listdir("usual"):
        assert name == "report.txt" or read(f"out/{name}") == read(f"usual/{name}"), name
    run("out/recut", "again")
    assert read("again/proof-1.png") == read("out/recut-proof.png")
    assert read("again/gaps.png") == read("out/recut-gaps.png")
    assert read("out/recut/drawing.png") == read(f"{job}/drawing.png")
    return report[len(usual) + 1:]


# Returns the pixels that each stencil gains, the gap pixels that are left, and the difference.
def figures(section):
    gains = [f"{name} {count}" for name, count in re.findall(r"(\S+) +(\S+)  cut-", section)]
    return ", ".join(gains), *re.findall(r"(\S+) after", section)


settings = copy_example("job")
assert recut("job", 32) == """\
Recut for the best order, changing no pixel by more than 32 (recut-proof.png):
Stencil  Pixels added  Map
sea             1,031  cut-4-sea.png
sky             1,498  cut-5-sky.png
sun                 8  cut-6-sun.png
hills              22  cut-3-hills.png
Gap pixels: 4,769 before, 104 after (red in recut-gaps.png).
Difference: 1.91 before, 2.02 after.
"""
assert figures(recut("job", 255)) == ("sea 1,095, sky 1,513, sun 8, hills 22", "0", "2.07")
assert figures(recut("job", 16)) == ("sea 1,029, sky 1,154, sun 8, hills 20", "1,408", "1.98")

settings["stencils"][3]["fixed"] = True  # This is the sea.
save_settings("job", settings)
assert figures(recut("job", 255)) == ("sky 1,513, sun 8, hills 22", "2,061", "1.96")

# On the A3 sheet, stripes meet along seams that zigzag from top to bottom.
WIDTH, HEIGHT, COUNT, STRIPE = 3508, 4961, 14, 125


# Each stripe has the next of some pixels.
def striped_rows(pixels):
    step = len(pixels[0])
    row = b"".join(pixels[x // STRIPE % COUNT] for x in range(WIDTH + 200))
    starts = (abs(y % 400 - 200) * step for y in range(HEIGHT))
    return [row[start:start + WIDTH * step] for start in starts]


os.mkdir("a3")
colors = [bytes([12 * index, 64, 96]) for index in range(COUNT)]
save_png("a3/drawing.png", WIDTH, striped_rows(colors))
for index in range(COUNT):
    save_png(f"a3/{index}.png", WIDTH, striped_rows([b"\0" if stripe == index else b"\xff" for stripe in range(COUNT)]))
stencils = [numbered_stencil(index, color, 1) for index, color in enumerate(colors)]
save_settings("a3", {"paper": "#ffffff", "drawing": "drawing.png", "stencils": stencils, "slip": 4})

# The inks are opaque, so every gap closes and nothing shows.
gains, gaps_left, difference = figures(recut("a3", 0))
assert (gains.count("ink"), gaps_left, difference) == (COUNT - 1, "0", "0.00")
assert read("out/recut-proof.png") == read("out/proof-1.png")
