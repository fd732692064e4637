# Makes jobs for the scripts, and runs the built program on them.
import json
import os
import pathlib
import shutil
import struct
import subprocess
import zlib

EXAMPLE = pathlib.Path(__file__).parents[2] / "example"


def chunk(kind, data):
    return struct.pack(">I", len(data)) + kind + data + struct.pack(">I", zlib.crc32(kind + data))


# The rows have one byte for each pixel, or three. Any more `chunks` go before them.
def save_png(path, width, rows, chunks=b"", has_palette=False):
    color_type = 3 if has_palette else len(rows[0]) // width - 1
    header = chunk(b"IHDR", struct.pack(">IIBBBBB", width, len(rows), 8, color_type, 0, 0, 0))
    pixels = chunk(b"IDAT", zlib.compress(b"".join(b"\0" + row for row in rows), 1))
    pathlib.Path(path).write_bytes(b"\x89PNG\r\n\x1a\n" + header + chunks + pixels + chunk(b"IEND", b""))


def save_settings(job, settings):
    pathlib.Path(job, "job.json").write_text(json.dumps(settings))


# Returns the copy's settings.
def copy_example(job):
    shutil.copytree(EXAMPLE, job)
    return json.loads((EXAMPLE / "job.json").read_text())


def files_in(folder):
    return {path: path.read_bytes() for path in pathlib.Path(folder).rglob("*") if path.is_file()}


# Returns the report of a run that has to succeed, with no warning.
def run(*arguments):
    result = subprocess.run([os.environ["PROGRAM"], *arguments], capture_output=True, text=True)
    assert (result.returncode, result.stderr) == (0, ""), result
    return result.stdout
