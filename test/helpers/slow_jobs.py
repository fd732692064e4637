# Makes jobs whose orders are slow to compare. At the default counts, they take a minute or more.
import math
import os
import random

from helpers.jobs import numbered_stencil, save_png, save_settings


# A job on white paper. Each stencil has a color, and its coverage from 0 to 1 at some points.
def save_job(job, side, opacity, stencils, drawing):
    os.mkdir(job)
    entries = []
    for index, (color, coverage) in enumerate(stencils):
        rows = [bytearray(b"\xff" * side) for _ in range(side)]
        for (x, y), share in coverage.items():
            rows[y][x] = 255 - round(255 * share)
        save_png(f"{job}/{index}.png", side, rows)
        entries.append(numbered_stencil(index, color, opacity))
    rows = [bytes(round(level) for x in range(side) for level in drawing.get((x, y), [255] * 3)) for y in range(side)]
    save_png(f"{job}/drawing.png", side, rows)
    save_settings(job, {"paper": "#ffffff", "drawing": "drawing.png", "stencils": entries})


def square(left, top, size, side):
    return [(x, y) for y in range(max(top, 0), min(top + size, side)) for x in range(max(left, 0), min(left + size, side))]


def discs(centers, radius, side):
    coverage = {}
    for x, y in centers:
        for point in square(x - radius, y - radius, 2 * radius, side):
            coverage[point] = max(coverage.get(point, 0), min(1, (radius - math.dist(point, (x, y))) / 4))
    return coverage


def lay(drawing, color, opacity, coverage):
    for point, share in coverage.items():
        drawing[point] = [under + (over - under) * share * opacity for under, over in zip(drawing.get(point, [255] * 3), color)]


# Stencils in one translucent gray.
def grays(job, seed, count=16):
    rng, stencils, drawing = random.Random(seed), [], {}
    for _ in range(count):
        stencils.append(([32] * 3, discs([(rng.randrange(600), rng.randrange(600)) for _ in range(5)], 50, 600)))
        lay(drawing, [32] * 3, 0.3, stencils[-1][1])
    save_job(job, 600, 0.3, stencils, drawing)


# Squares in many colors, each cut a pixel too large.
def patchwork(job, seed, count=24):
    rng, drawing = random.Random(seed), {}
    stencils = [([rng.randrange(256) for _ in range(3)], {}) for _ in range(count)]
    for top in range(0, 600, 30):
        for left in range(0, 600, 30):
            color, coverage = stencils[rng.randrange(count)]
            coverage.update(dict.fromkeys(square(left - 1, top - 1, 32, 600), 1))
            lay(drawing, color, 0.8, dict.fromkeys(square(left, top, 30, 600), 1))
    save_job(job, 600, 0.8, stencils, drawing)


# Discs that overlap their neighbors, drawn in opaque paints that only roughly match the inks.
def grid(job, seed, count=49):
    rng, side, drawing = random.Random(seed), 40 * math.ceil(math.sqrt(count)) + 40, {}
    centers = [(x, y) for y in range(40, side, 40) for x in range(40, side, 40)][:count]
    stencils = [([rng.randrange(60, 196) for _ in range(3)], discs([center], 34, side)) for center in centers]
    for color, coverage in rng.sample(stencils, len(stencils)):
        lay(drawing, [level + rng.randint(-60, 60) for level in color], 1, coverage)
    save_job(job, side, 0.7, stencils, drawing)


# Stencils that are each a scatter of specks, so that any of them may share a pixel.
def specks(job, seed, count):
    rng, points = random.Random(seed), square(0, 0, 200, 200)
    stencils = [(rng.randbytes(3), {point: rng.random() for point in rng.sample(points, 30_000)}) for _ in range(count)]
    save_job(job, 200, 0.5, stencils, {point: rng.randbytes(3) for point in points})
