#!/usr/bin/env python3
"""Captions the sample, a picture from a pipe, and a banner that its caption just fills."""
import random
from pathlib import Path

from helpers import ALL_KEYS, expect_refusal, keys_of_pass, png_rows, portrait, sections


def lines_and_rows(*arguments, piped):
    printed, preview = portrait(*arguments, piped=piped)
    return sections(printed), png_rows(preview)


def check(name, lines, *options, piped=None):
    above, above_rows = lines_and_rows(*options, f"--lines={lines - 2}", piped=piped)
    typed, rows = lines_and_rows("--caption", name, *options, f"--lines={lines}", piped=piped)
    assert typed[:-2] == above and rows[:-40] == above_rows
    assert typed[-2] == f"{len(above) + 1}: leave blank\n"

    columns = len(rows[0]) // 12
    line = " " * ((columns - len(name)) // 2) + name
    assert [keys_of_pass(text) for text in typed[-1].split("pass 2")] == [line, line]
    assert set(b"".join(rows[-40:-20])) == {255}
    for column, key in enumerate(line.ljust(columns)):
        shades = set(b"".join(row[column * 12 : (column + 1) * 12] for row in rows[-20:]))
        assert (shades == {255}) == (key == " ")


check("Biscuit", 62, "--sample")
check("Biscuit  Jr.", 30, "--sample", "--oval", "70,50,250,320")

rng = random.Random(1)
small = b"P5 12 10 255\n" + rng.randbytes(120)
check("-Mo-", 4, "/dev/stdin", "--columns", "9", "--keys", "MRexo.:-", piped=small)

# The limits in package.stet have to find the picture, though the caption looks like an option.
Path("pet.pgm").write_bytes(small)
for name in ["-p", "--preview", "--", "--help"]:
    check(name, 12, "pet.pgm")

expect_refusal("--caption", "pet.pgm", "--caption", b"Zo\xeb")
expect_refusal("--caption", "pet.pgm", "--caption")

Path("photo.pgm").write_bytes(b"P5 6400 400 255\n" + bytes(x // 25 for x in range(6400)) * 400)
banner = ["photo.pgm", "--keys", ALL_KEYS, "--columns", "320"]
check((ALL_KEYS * 4)[:320], 62, *banner)
expect_refusal("--caption", *banner, "--lines", "62", "--caption", "M" * 321)
