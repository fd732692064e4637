# Writes the PNG files beside it, which src/png.tests reads. Run it in this folder.
# Each is 11 by 9, uses all five filters, and is named for its color type, depth and interlacing.
import struct
import zlib

WIDTH, HEIGHT = 11, 9
SAMPLES = {0: 1, 2: 3, 3: 1, 4: 2, 6: 4}
ADAM7 = [(0, 0, 8, 8), (4, 0, 8, 8), (0, 4, 4, 8), (2, 0, 4, 4), (0, 2, 2, 4), (1, 0, 2, 2), (0, 1, 1, 2)]


def chunk(kind, data):
    return struct.pack(">I", len(data)) + kind + data + struct.pack(">I", zlib.crc32(kind + data))


def sample(x, y, index, depth):
    return (x * x * 4099 + y * 9173 + index * 20011) % (1 << depth)


def filtered(kind, row, above, step):
    out = [kind]
    for i, byte in enumerate(row):
        a, b, c = (row[i - step], above[i], above[i - step]) if i >= step else (0, above[i], 0)
        paeth = min([a, b, c], key=lambda near: abs(a + b - c - near))
        out.append((byte - [0, a, b, (a + b) // 2, paeth][kind]) % 256)
    return bytes(out)


def make(color_type, depth, interlaced):
    count, data, rows_done = SAMPLES[color_type], b"", 0
    for left, top, across, down in ADAM7 if interlaced else [(0, 0, 1, 1)]:
        above = bytes(8 * WIDTH)
        for y in range(top, HEIGHT, down):
            values = [sample(x, y, i, depth) for x in range(left, WIDTH, across) for i in range(count)]
            bits = "".join(format(value, f"0{depth}b") for value in values)
            row = bytes(int(bits[at:at + 8].ljust(8, "0"), 2) for at in range(0, len(bits), 8))
            data += filtered((rows_done + 4) % 5, row, above, max(1, count * depth // 8))
            above, rows_done = row, rows_done + 1

    chunks = chunk(b"IHDR", struct.pack(">IIBBBBB", WIDTH, HEIGHT, depth, color_type, 0, 0, interlaced))
    chunks += chunk(b"tEXt", b"Title\0sample")
    if color_type == 3:
        chunks += chunk(b"PLTE", b"".join(bytes([i, 255 - i, 7]) for i in range(1 << depth)))
        chunks += chunk(b"tRNS", bytes([9]))
    elif color_type in (0, 2):  # The first pixel's color is the transparent one.
        chunks += chunk(b"tRNS", b"".join(struct.pack(">H", sample(0, 0, i, depth)) for i in range(count)))
    packed = zlib.compress(data)
    chunks += chunk(b"IDAT", packed[:10]) + chunk(b"IDAT", packed[10:]) + chunk(b"IEND", b"")
    with open(f"{color_type}-{depth}-{interlaced}.png", "wb") as file:
        file.write(b"\x89PNG\r\n\x1a\n" + chunks)


for color_type, depth in [(0, 1), (0, 4), (0, 8), (0, 16), (2, 8), (3, 8), (4, 8), (6, 16)]:
    make(color_type, depth, 0)
for color_type, depth in [(0, 2), (2, 16), (3, 4), (6, 8)]:
    make(color_type, depth, 1)
