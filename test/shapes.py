#!/usr/bin/env python3
"""Marks pets in a 12-megapixel photo, in each kind of PGM, and in the sample."""
import math
import random
import resource
from pathlib import Path

from helpers import expect_refusal, portrait

WIDTH, HEIGHT = 3024, 4032
rng = random.Random(1)


def cpu_seconds(*arguments):
    before = resource.getrusage(resource.RUSAGE_CHILDREN)
    portrait(*arguments)
    after = resource.getrusage(resource.RUSAGE_CHILDREN)
    return after.ru_utime + after.ru_stime - before.ru_utime - before.ru_stime


def binary(rows):
    return b"P5 %d %d 255\n" % (len(rows[0]), len(rows)) + b"".join(rows)


def portrait_of(picture, *options):
    Path("pet.pgm").write_bytes(picture)
    return portrait("pet.pgm", *options)


def outline(points):
    return ["--outline", "\n".join("%d,%d" % point for point in points)]


wave = bytes(int(70 + 50 * math.sin(x / 90)) + rng.randrange(20) for x in range(WIDTH + HEIGHT))
rows = [wave[y : y + WIDTH] for y in range(HEIGHT)]
photo = binary(rows)

# The zigzag is as slow as 200 points can be, since every row crosses every edge.
angles = [at * math.pi / 100 for at in range(200)]
ring = [(1512 + 1400 * math.cos(angle), 2016 + 1900 * math.sin(angle)) for angle in angles]
zigzag = [(at * 15, at % 2 * HEIGHT) for at in range(200)]
Path("photo.pgm").write_bytes(photo)

# This build may not be optimized, and other scripts run beside it, so the clock would mislead. An
# optimized one takes about 10 ms with no shape, so twenty times that is still well under a second.
with_no_shape = cpu_seconds("photo.pgm")
for points in [ring, zigzag]:
    ratio = cpu_seconds("photo.pgm", *outline(points)) / with_no_shape
    print(f"an outline of 200 points takes {ratio:.1f} times as long as no shape")
    assert ratio < 20

# A box is a crop, whether that's then shrunk or enlarged.
for left, top, width, height in [(701, 333, 2001, 5000), (-9, 4000, 40, 17), (3023, 0, 1, 4032)]:
    cropped = [row[max(left, 0) : left + width] for row in rows[top : top + height]]
    box = f"--box={left},{top},{width},{height}"
    assert portrait("photo.pgm", box) == portrait_of(binary(cropped))

# This triangle keeps the pixels on the diagonal and to its left.
triangle = outline([(0, 0), (1000000, 1000000), (0, 1000000)])
expected = portrait("photo.pgm", *triangle)
assert portrait("/dev/stdin", *triangle, piped=photo) == expected
other_room = [(row[: y + 1] + rng.randbytes(WIDTH))[:WIDTH] for y, row in enumerate(rows)]
assert portrait_of(binary(other_room), *triangle) == expected

# Each kind of PGM gives one portrait, and is refused if it ends early, far from the shapes.
small = [row[:300] for row in rows[:200]]
pixels = b"".join(small)
shapes = ["--oval", "-20,10,150,120", "--box", "200,5,60,60", "--outline", "9,9 290,90 9,150"]
expected = portrait_of(binary(small), *shapes)
for picture in [
    binary(small),
    b"P5 300 200 65535\n" + b"".join(bytes([shade, shade]) for shade in pixels),
    b"P2 300 200 255\n" + b"".join(b"%d\n" % shade for shade in pixels),
]:
    assert portrait_of(picture, *shapes) == expected
    assert portrait("/dev/stdin", *shapes, piped=picture) == expected
    Path("pet.pgm").write_bytes(picture[:-9])
    for source in ["pet.pgm", "/dev/stdin"]:
        expect_refusal("ends before its last pixel", source, *shapes, piped=picture[:-9])

assert portrait("--sample", "--box", "0,0,384,496") == portrait("--sample")

# These are README.md's examples.
assert b"80 columns wide and 61 lines tall" in portrait("--sample", "--oval", "70,50,250,320")[0]
head = ["--box", "0,40,384,280", "--outline", "85,320 285,320 250,385 120,385"]
assert b"80 columns wide and 43 lines tall" in portrait("--sample", *head)[0]
