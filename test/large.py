#!/usr/bin/env python3
# Proofs eight stencils on an A3 sheet at 300 dpi, with no required sequence. The drawing is made
# here by plain arithmetic in a known order, so the built program's vector code has to find an order
# that matches it exactly, and its proof has to be the drawing.
import json
import os
import random
import struct
import subprocess
import zlib

WIDTH, HEIGHT, COUNT = 3508, 4961, 8
BAND = 121  # The rows of a band are alike, which keeps this script quick.
PAPER = [247, 241, 227]
rng = random.Random(1)


def save(name, bands):
    def chunk(kind, data):
        return struct.pack(">I", len(data)) + kind + data + struct.pack(">I", zlib.crc32(kind + data))

    header = struct.pack(">IIBBBBB", WIDTH, HEIGHT, 8, 0 if len(bands[0]) == WIDTH else 2, 0, 0, 0)
    rows = b"".join(b"\0" + bands[y // BAND] for y in range(HEIGHT))
    with open(name, "wb") as file:
        file.write(b"\x89PNG\r\n\x1a\n" + chunk(b"IHDR", header))
        file.write(chunk(b"IDAT", zlib.compress(rows, 1)) + chunk(b"IEND", b""))


def stored_rows(name):
    with open(name, "rb") as file:
        data = file.read()
    at, pieces = 8, []
    while at < len(data):
        size, kind = struct.unpack_from(">I4s", data, at)
        if kind == b"IDAT":
            pieces.append(data[at + 8:at + 8 + size])
        at += 12 + size
    return zlib.decompress(b"".join(pieces))


def stencil_row():
    row = b""
    while len(row) < WIDTH:
        edge = bytes(range(0, 255, rng.choice([5, 60, 255])))
        row += bytes(rng.randrange(400)) + edge + b"\xff" * rng.randrange(250) + edge[::-1]
    return row[:WIDTH]


def plain_row(order, band):
    row = PAPER * WIDTH
    for index in order:
        color, opacity = inks[index]
        for x, coverage in enumerate(stencils[index][band]):
            share = round(coverage * opacity / 255) / 255
            for channel in range(3):
                row[3 * x + channel] = round(row[3 * x + channel] * (1 - share) + color[channel] * share)
    return bytes(row)


bands = range(HEIGHT // BAND)
inks = [(rng.randbytes(3), rng.randrange(100, 256)) for _ in range(COUNT)]
stencils = [[stencil_row() for _ in bands] for _ in range(COUNT)]
order = rng.sample(range(COUNT), COUNT)
drawing = [plain_row(order, band) for band in bands]

os.mkdir("job")
save("job/drawing.png", drawing)
entries = []
for index, (color, opacity) in enumerate(inks):
    save(f"job/{index}.png", [bytes(255 - value for value in row) for row in stencils[index]])
    entries.append({"name": f"ink{index}", "scan": f"{index}.png", "color": "#" + color.hex(), "opacity": opacity / 255})
with open("job/job.json", "w") as file:
    json.dump({"paper": "#" + bytes(PAPER).hex(), "drawing": "drawing.png", "stencils": entries, "slip": 6}, file)

report = subprocess.run([os.environ["PROGRAM"], "job", "out"], check=True, stdout=subprocess.PIPE, text=True).stdout
best = report.splitlines()[2].split(maxsplit=2)
assert best == ["proof-1.png", "0.00", ", ".join(f"ink{index}" for index in order)], report

# The program stores each pixel as its difference from the one to its left, which is PNG's filter 1.
filtered = [bytes([1] + [(byte - left) % 256 for byte, left in zip(row, bytes(3) + row)]) for row in drawing]
assert stored_rows("out/proof-1.png") == b"".join(filtered[y // BAND] for y in range(HEIGHT))
