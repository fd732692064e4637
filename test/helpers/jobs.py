# Writes the files of jobs, and reads those of results.
import json
import pathlib
import shutil
import struct
import zlib

EXAMPLE = pathlib.Path(__file__).parents[2] / "example"


def chunk(kind, data):
    return struct.pack(">I", len(data)) + kind + data + struct.pack(">I", zlib.crc32(kind + data))


# The rows have one byte for each pixel, or three. Any more `chunks` go before them.
def save_png(path, width, rows, chunks=b"", has_palette=False):
    color_type = 3 if has_palette else len(rows[0]) // width - 1
    header = chunk(b"IHDR", struct.pack(">IIBBBBB", width, len(rows), 8, color_type, 0, 0, 0))
    pixels = chunk(b"IDAT", zlib.compress(b"".join(b"\0" + row for row in rows), 1))
    pathlib.Path(path).write_bytes(b"\x89PNG\r\n\x1a\n" + header + chunks + pixels + chunk(b"IEND", b""))


# Returns a PNG file's rows as they're stored, each after its filter's byte.
def stored_rows(path):
    data, at, pieces = pathlib.Path(path).read_bytes(), 8, []
    while at < len(data):
        size, kind = struct.unpack_from(">I4s", data, at)
        if kind == b"IDAT":
            pieces.append(data[at + 8:at + 8 + size])
        at += 12 + size
    return zlib.decompress(b"".join(pieces))


def read_settings(job):
    return json.loads(pathlib.Path(job, "job.json").read_text())


def save_settings(job, settings):
    pathlib.Path(job, "job.json").write_text(json.dumps(settings))


# Returns job.json's entry for a stencil that's known by its number.
def numbered_stencil(index, color, opacity):
    return {"name": f"ink{index}", "scan": f"{index}.png", "color": "#" + bytes(color).hex(), "opacity": opacity}


# Returns the copy's settings.
def copy_example(job):
    shutil.copytree(EXAMPLE, job)
    return read_settings(job)


# Returns every file below a folder, by its path there.
def files_in(folder):
    paths = pathlib.Path(folder).rglob("*")
    return {str(path.relative_to(folder)): path.read_bytes() for path in paths if path.is_file()}


def remove_folders(*folders):
    for folder in folders:
        shutil.rmtree(folder, ignore_errors=True)
