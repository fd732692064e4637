# Draws this example's stencils and drawing. Run it in this folder.
import json
import math
import struct
import zlib

WIDTH, HEIGHT = 600, 420


def soft(inside, width=1.5):
    """Returns the coverage at this distance inside an edge."""
    return min(1, max(0, inside / width + 0.5))


def coverages(x, y):
    frame = soft(min(x - 30, 570 - x, y - 30, 390 - y))
    ridge = 262 - 120 * math.exp(-((x - 120) / 105) ** 2) - 52 * math.exp(-((x - 320) / 75) ** 2)
    ridge -= 40 * math.exp(-((x - 570) / 70) ** 2) + 3 * math.sin(x / 11)
    ripples = min(3 * math.sin(y / 2.2), 62 - (y - 270) / 3 - abs(x - 400 - 14 * math.sin(y / 6)), y - 276)
    hull = min(y - 330, 346 - y, 56 - abs(x - 220) - (y - 330))
    sails = max(min(x - 220, 325 - y, (y - 225) / 2.2 - (x - 220)), min(215 - x, 325 - y, (y - 245) / 2 + x - 215))
    birds = max(min(1.4 - abs(y - by + 5 * math.sin(abs(x - bx) / 5)), 12 - abs(x - bx))
                for bx, by in [(290, 90), (325, 112), (372, 170)])
    shapes = {
        "sky": soft(ridge - y),
        "dusk": soft(110 - y, 170),
        "sun": max(soft(68 - math.hypot(x - 400, y - 200), 6), soft(ripples)),
        "hills": soft(y - ridge) * soft(270 - y),
        "sea": soft(y - 270),
        "boat": soft(max(hull, sails, birds)),
    }
    return {name: coverage * frame for name, coverage in shapes.items()}


def save(name, samples):
    def chunk(kind, data):
        return struct.pack(">I", len(data)) + kind + data + struct.pack(">I", zlib.crc32(kind + data))

    size = len(samples) // HEIGHT
    rows = b"".join(b"\0" + bytes(samples[at:at + size]) for at in range(0, len(samples), size))
    header = struct.pack(">IIBBBBB", WIDTH, HEIGHT, 8, 0 if size == WIDTH else 2, 0, 0, 0)
    with open(name, "wb") as file:
        file.write(b"\x89PNG\r\n\x1a\n" + chunk(b"IHDR", header))
        file.write(chunk(b"IDAT", zlib.compress(rows, 9)) + chunk(b"IEND", b""))


with open("job.json") as file:
    job = json.load(file)
pixels = [coverages(x, y) for y in range(HEIGHT) for x in range(WIDTH)]
for stencil in job["stencils"]:
    save(stencil["scan"], [round(255 * (1 - pixel[stencil["name"]])) for pixel in pixels])

# The artist's paints are close to the printer's inks, but not the same.
PAINTS = [("sky", "f5cd8a", 1), ("dusk", "9a5c8c", 0.6), ("sea", "3f8296", 1),
          ("sun", "e2583a", 0.95), ("hills", "46506e", 1), ("boat", "1c1c2c", 1)]
drawing = []
for pixel in pixels:
    color = bytes.fromhex(job["paper"][1:])
    for name, paint, opacity in PAINTS:
        color = [under + (over - under) * pixel[name] * opacity for under, over in zip(color, bytes.fromhex(paint))]
    drawing += map(round, color)
save(job["drawing"], drawing)
