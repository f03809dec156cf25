#!/usr/bin/env python3
"""Runs the built program on a 12-megapixel photo, and checks its output with Python's own tools."""
import math
import random
import time

from helpers import ALL_KEYS, keys_of_pass, png_rows, portrait, sections

PATCH_WIDTH, PATCH_HEIGHT = 12, 20


def write_photo(path, width, height):
    """Waves with some grain, so that no two patches are alike."""
    rng = random.Random(1)
    wave = bytes(
        int(120 + 110 * math.sin(x / 90) * math.cos(x / 700)) + rng.randrange(20)
        for x in range(width + 2000)
    )
    with open(path, "wb") as file:
        file.write(b"P5\n%d %d\n255\n" % (width, height))
        for y in range(height):
            shift = int(1000 + 900 * math.sin(y / 400)) + rng.randrange(8)
            file.write(wave[shift : shift + width])


def check(keys, columns, lines):
    options = ["--keys", keys, "--columns", str(columns), "--lines", str(lines)]
    start = time.monotonic()
    printed, preview = portrait("photo.pgm", *options)
    print(f"{columns} by {lines} with {len(keys)} keys: {time.monotonic() - start:.3f} s")

    rows = png_rows(preview)
    assert (len(rows[0]), len(rows)) == (columns * PATCH_WIDTH, lines * PATCH_HEIGHT)
    assert len(sections(printed)) == lines

    # Wherever the instructions call for the same two keys, the preview has the same mark.
    marks = {"  ": b"\xff" * (PATCH_WIDTH * PATCH_HEIGHT)}
    for line, section in enumerate(sections(printed)):
        first, _, second = section.partition("pass 2")
        passes = [keys_of_pass(text).ljust(columns) for text in (first, second)]
        assert all(len(typed) == columns and set(typed) <= set(keys + " ") for typed in passes)
        band = rows[line * PATCH_HEIGHT : (line + 1) * PATCH_HEIGHT]
        for column, pair in enumerate(zip(*passes)):
            mark = b"".join(row[column * PATCH_WIDTH : (column + 1) * PATCH_WIDTH] for row in band)
            assert marks.setdefault("".join(sorted(pair)), mark) == mark, (line, column)
    assert len(marks) > 10


write_photo("photo.pgm", 3072, 3968)
check(ALL_KEYS, 80, 62)
check("-'\"\\1x:", 80, 62)
check(ALL_KEYS, 320, 248)
