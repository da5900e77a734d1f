# What the scripts share: running the built program, $PROGRAM, reading its posters with Python's
# zlib, and a model of their colors.
import itertools
import os
import struct
import subprocess
import zlib

WHITE = (255, 255, 255)
GRAY = (200, 200, 200)
BLACK = (0, 0, 0)
CREAM = (255, 248, 220)
SHADOW = (16, 12, 44)

# The magnets' usual colors, in order.
USUAL = {
    "red": (255, 92, 70),
    "yellow": (255, 214, 92),
    "teal": (46, 208, 190),
    "blue": (88, 136, 255),
    "pink": (250, 122, 204),
    "green": (150, 222, 72),
    "purple": (166, 96, 246),
    "orange": (255, 152, 36),
}


def shades(color):
    """Returns a magnet's 31 shades, from its shortest swings' to its longest."""
    fades = [66 * shade // 30 for shade in range(31)]
    parts = list(zip(color, SHADOW))
    return [tuple((part * (100 - fade) + shadow * fade) // 100 for part, shadow in parts) for fade in fades]


def run(*arguments, check=True, **variables):
    command = [os.environ["PROGRAM"], *arguments]
    return subprocess.run(command, env=os.environ | variables, capture_output=True, check=check)


def png_of(*options, **variables):
    return run("-", *options, **variables).stdout


def rows_of(*options):
    return read_png(png_of(*options))


def rows_and_legend(*options):
    done = run("-", *options)
    return read_png(done.stdout), done.stderr.decode()


def read_png(file):
    """Returns the picture's rows, as lists of (red, green, blue)."""
    assert file[:8] == b"\x89PNG\r\n\x1a\n"
    chunks, at = {}, 8
    while at < len(file):
        end = at + 8 + int.from_bytes(file[at : at + 4], "big")
        assert zlib.crc32(file[at + 4 : end]) == int.from_bytes(file[end : end + 4], "big")
        chunks.setdefault(file[at + 4 : at + 8], bytearray()).extend(file[at + 8 : end])
        at = end + 4
    assert list(chunks) == [b"IHDR", b"PLTE", b"IDAT", b"IEND"]
    width, height, *mode = struct.unpack(">II5B", chunks[b"IHDR"])
    assert mode == [8, 3, 0, 0, 0]
    palette = list(struct.iter_unpack("3B", chunks[b"PLTE"]))
    data = zlib.decompress(chunks[b"IDAT"])
    assert len(data) == (width + 1) * height and not any(data[:: width + 1])
    return [[palette[i] for i in data[at + 1 : at + 1 + width]] for at in range(0, len(data), width + 1)]


def check_marks(options, marks, size, swings, other_colors=()):
    """On a desk of three magnets, a key and these marks hide little, and the strip has the legend's colors."""
    bare, bare_legend = rows_and_legend(*options.split())
    rows, legend = rows_and_legend(*options.split(), "--key", *marks)
    assert (len(rows[0]), len(rows)) == size and legend == bare_legend + swings
    covered = [new for pair in zip(bare, rows) for old, new in zip(*pair) if old != new]
    assert set(covered) == {BLACK, CREAM} and 0.005 < len(covered) / (size[0] * len(bare)) < 0.025
    swatches = {USUAL["red"], USUAL["yellow"], USUAL["teal"], *other_colors}
    assert set(itertools.chain.from_iterable(rows[len(bare) :])) == {BLACK, CREAM, *swatches}
