#!/usr/bin/env python3
# Proofs eight stencils on an A3 sheet at 300 dpi, with no required sequence. The drawing is made
# here by plain arithmetic in a known order, so the built program's vector code has to find an order
# that matches it exactly, and its proof has to be the drawing.
import os
import random

from helpers.jobs import numbered_stencil, save_png, save_settings, stored_rows
from helpers.program import outcome

WIDTH, HEIGHT, COUNT = 3508, 4961, 8
BAND = 121  # The rows of a band are alike, which keeps this script quick.
PAPER = [247, 241, 227]
rng = random.Random(1)


def every_row(bands):
    return [bands[y // BAND] for y in range(HEIGHT)]


def stencil_row():
    row = b""
    while len(row) < WIDTH:
        edge = bytes(range(0, 255, rng.choice([5, 60, 255])))
        row += bytes(rng.randrange(400)) + edge + b"\xff" * rng.randrange(250) + edge[::-1]
    return row[:WIDTH]


def plain_row(order, band):
    row = PAPER * WIDTH
    for index in order:
        color, opacity = inks[index]
        for x, coverage in enumerate(stencils[index][band]):
            share = round(coverage * opacity / 255) / 255
            for channel in range(3):
                row[3 * x + channel] = round(row[3 * x + channel] * (1 - share) + color[channel] * share)
    return bytes(row)


bands = range(HEIGHT // BAND)
inks = [(rng.randbytes(3), rng.randrange(100, 256)) for _ in range(COUNT)]
stencils = [[stencil_row() for _ in bands] for _ in range(COUNT)]
order = rng.sample(range(COUNT), COUNT)
drawing = [plain_row(order, band) for band in bands]

os.mkdir("job")
save_png("job/drawing.png", WIDTH, every_row(drawing))
entries = []
for index, (color, opacity) in enumerate(inks):
    save_png(f"job/{index}.png", WIDTH, every_row([bytes(255 - value for value in row) for row in stencils[index]]))
    entries.append(numbered_stencil(index, color, opacity / 255))
save_settings("job", {"paper": "#" + bytes(PAPER).hex(), "drawing": "drawing.png", "stencils": entries, "slip": 6})

code, report, errors = outcome("job", "out")
assert code == 0, errors
best = report.splitlines()[2].split(maxsplit=2)
assert best == ["proof-1.png", "0.00", ", ".join(f"ink{index}" for index in order)], report

# The program stores each pixel as its difference from the one to its left, which is PNG's filter 1.
filtered = [bytes([1] + [(byte - left) % 256 for byte, left in zip(row, bytes(3) + row)]) for row in drawing]
assert stored_rows("out/proof-1.png") == b"".join(every_row(filtered))
