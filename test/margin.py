#!/usr/bin/env python3
# Puts registration crosses in the corners of scans, and checks that a margin leaves them out.
import json
import os
import pathlib
import shutil
import struct
import subprocess
import zlib

WIDTH, HEIGHT = 600, 420
MARGIN = {"top": 28, "right": 28, "bottom": 28, "left": 28}
EXAMPLE = pathlib.Path(__file__).parent.parent / "example"


# These scans are gray, with one chunk of unfiltered rows.
def read_scan(path):
    rows = zlib.decompress(path.read_bytes()[41:-16])
    return [bytearray(rows[at + 1:at + 1 + WIDTH]) for at in range(0, len(rows), 1 + WIDTH)]


def save_scan(path, rows):
    def chunk(kind, data):
        return struct.pack(">I", len(data)) + kind + data + struct.pack(">I", zlib.crc32(kind + data))

    header = chunk(b"IHDR", struct.pack(">IIBBBBB", WIDTH, HEIGHT, 8, 0, 0, 0, 0))
    pixels = chunk(b"IDAT", zlib.compress(b"".join(b"\0" + row for row in rows)))
    path.write_bytes(b"\x89PNG\r\n\x1a\n" + header + pixels + chunk(b"IEND", b""))


def add_crosses(job):
    for stencil in json.loads((job / "job.json").read_text())["stencils"]:
        rows = read_scan(job / stencil["scan"])
        for x, y in [(14, 14), (585, 14), (14, 405), (585, 405)]:
            for along in range(-10, 11):
                for across in range(-1, 2):
                    rows[y + across][x + along] = rows[y + along][x + across] = 0
        save_scan(job / stencil["scan"], rows)


def set_fields(job, **fields):
    path = job / "job.json"
    path.write_text(json.dumps({**json.loads(path.read_text()), **fields}))


def run(job, *options):
    shutil.rmtree("out", ignore_errors=True)
    return subprocess.run([os.environ["PROGRAM"], job, "out", *options], capture_output=True, text=True, timeout=30)


def results_of(job, *options):
    result = run(job, *options)
    assert (result.returncode, result.stderr) == (0, ""), result
    return {path.name: path.read_bytes() for path in pathlib.Path("out").iterdir() if path.name != "recut"}


# The crosses change the example's best order, until they're in its margin.
crossed = pathlib.Path(shutil.copytree(EXAMPLE, "crossed"))
plain, plain_recut = results_of(crossed), results_of(crossed, "--recut", "32")
expected = pathlib.Path(shutil.copytree("out/recut", "expected"))
add_crosses(crossed)
assert run(crossed).stdout.splitlines()[2].endswith("sea, sky, sun, hills, boat, dusk")
set_fields(crossed, margin=MARGIN)
assert results_of(crossed) == plain

# Only the recut stencils keep the crosses.
assert results_of(crossed, "--recut", "32") == plain_recut
add_crosses(expected)
scans = sorted(path.name for path in expected.glob("?-*.png"))
assert len(scans) == 6
for name in scans:
    assert read_scan(pathlib.Path("out/recut", name)) == read_scan(expected / name), name

set_fields(crossed, margin={"left": 300, "right": 300})
refused = run(crossed)
assert refused.returncode == 1 and "margin" in refused.stderr and not os.path.exists("out"), refused
set_fields(crossed, margin={"left": 300, "right": 299})
assert "report.txt" in results_of(crossed)

# Twelve stripes that share only their crosses would run out of memory without the margin.
stripes = pathlib.Path(shutil.copytree(EXAMPLE, "stripes"))
stencils = []
for index in range(12):
    stripe = (b"\xff" * (30 + 45 * index) + bytes(30)).ljust(WIDTH, b"\xff")
    save_scan(stripes / f"{index}.png", [stripe if 30 <= y < 390 else b"\xff" * WIDTH for y in range(HEIGHT)])
    stencils.append({"name": f"ink{index}", "scan": f"{index}.png", "color": f"#{20 * index:02x}4060", "opacity": 0.8})
set_fields(stripes, stencils=stencils, sequences=[])
plain = results_of(stripes)
add_crosses(stripes)
set_fields(stripes, margin=MARGIN)
assert results_of(stripes) == plain
