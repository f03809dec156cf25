#!/usr/bin/env python3
"""Runs the built program on a 12-megapixel photo, and checks its output with Python's own tools."""
import math
import os
import random
import re
import struct
import subprocess
import time
import zlib

PATCH_WIDTH, PATCH_HEIGHT = 12, 20
ALL_KEYS = "".join(map(chr, range(33, 127)))


def write_photo(path, width, height):
    """Waves with some grain, so that no two patches are alike."""
    rng = random.Random(1)
    wave = bytes(
        int(120 + 110 * math.sin(x / 90) * math.cos(x / 700)) + rng.randrange(20)
        for x in range(width + 2000)
    )
    with open(path, "wb") as file:
        file.write(b"P5\n%d %d\n255\n" % (width, height))
        for y in range(height):
            shift = int(1000 + 900 * math.sin(y / 400)) + rng.randrange(8)
            file.write(wave[shift : shift + width])


def read_png(path):
    data = open(path, "rb").read()
    assert data[:8] == b"\x89PNG\r\n\x1a\n"
    at, chunks = 8, {}
    while at < len(data):
        size, kind = struct.unpack_from(">I4s", data, at)
        body = data[at + 8 : at + 8 + size]
        assert struct.unpack_from(">I", data, at + 8 + size)[0] == zlib.crc32(kind + body)
        chunks.setdefault(kind, []).append(body)
        at += size + 12
    width, height = struct.unpack_from(">II", chunks[b"IHDR"][0])
    raw = zlib.decompress(b"".join(chunks[b"IDAT"]))
    assert len(raw) == (width + 1) * height
    return [raw[y * (width + 1) + 1 : (y + 1) * (width + 1)] for y in range(height)]


def keys_of_pass(text):
    keys = ""
    for row in re.findall(r"col +\d+:(.*)", text):
        for step in row.split():
            count, _, key = step.rpartition("×")
            keys += key.replace("␣", " ") * int(count or 1)
    return keys


def check(keys, columns, lines):
    options = ["--keys", keys, "--columns", str(columns), "--lines", str(lines)]
    start = time.monotonic()
    output = subprocess.check_output([os.environ["PROGRAM"], "photo.pgm", *options])
    print(f"{columns} by {lines} with {len(keys)} keys: {time.monotonic() - start:.3f} s")

    rows = read_png("preview.png")
    assert (len(rows[0]), len(rows)) == (columns * PATCH_WIDTH, lines * PATCH_HEIGHT)
    sections = output.decode().split("\nLine ")[1:]
    assert len(sections) == lines

    # Wherever the instructions call for the same two keys, the preview has the same mark.
    marks = {"  ": b"\xff" * (PATCH_WIDTH * PATCH_HEIGHT)}
    for line, section in enumerate(sections):
        first, _, second = section.partition("pass 2")
        passes = [keys_of_pass(text).ljust(columns) for text in (first, second)]
        assert all(len(typed) == columns and set(typed) <= set(keys + " ") for typed in passes)
        band = rows[line * PATCH_HEIGHT : (line + 1) * PATCH_HEIGHT]
        for column, pair in enumerate(zip(*passes)):
            mark = b"".join(row[column * PATCH_WIDTH : (column + 1) * PATCH_WIDTH] for row in band)
            assert marks.setdefault("".join(sorted(pair)), mark) == mark, (line, column)
    assert len(marks) > 10


write_photo("photo.pgm", 3072, 3968)
check(ALL_KEYS, 80, 62)
check("-'\"\\1x:", 80, 62)
check(ALL_KEYS, 320, 248)
