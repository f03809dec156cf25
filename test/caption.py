#!/usr/bin/env python3
"""Captions the sample, a picture from a pipe, and a banner that its caption just fills."""
import os
import random
import re
import struct
import subprocess
import zlib
from pathlib import Path

PROGRAM = os.environ["PROGRAM"]
ALL_KEYS = "".join(map(chr, range(33, 127)))


def preview_rows():
    data, at, stream = Path("preview.png").read_bytes(), 8, []
    while at < len(data):
        size, kind = struct.unpack_from(">I4s", data, at)
        if kind == b"IDAT":
            stream.append(data[at + 8 : at + 8 + size])
        at += size + 12
    width, height = struct.unpack_from(">II", data, 16)
    raw = zlib.decompress(b"".join(stream))
    assert len(raw) == (width + 1) * height
    return [raw[y * (width + 1) + 1 : (y + 1) * (width + 1)] for y in range(height)]


def run(*arguments, piped=None):
    text = subprocess.check_output([PROGRAM, *arguments], input=piped).decode()
    return text.split("\nLine ")[1:], preview_rows()


def keys_of_pass(text):
    steps = " ".join(re.findall(r"col +\d+:(.*)", text)).split()
    parts = (step.rpartition("×") for step in steps)
    return "".join(key.replace("␣", " ") * int(count or 1) for count, _, key in parts)


def check(name, lines, *options, piped=None):
    above, above_rows = run(*options, f"--lines={lines - 2}", piped=piped)
    typed, rows = run("--caption", name, *options, f"--lines={lines}", piped=piped)
    assert typed[:-2] == above and rows[:-40] == above_rows
    assert typed[-2] == f"{len(above) + 1}: leave blank\n"

    columns = len(rows[0]) // 12
    line = " " * ((columns - len(name)) // 2) + name
    assert [keys_of_pass(text) for text in typed[-1].split("pass 2")] == [line, line]
    assert set(b"".join(rows[-40:-20])) == {255}
    for column, key in enumerate(line.ljust(columns)):
        shades = set(b"".join(row[column * 12 : (column + 1) * 12] for row in rows[-20:]))
        assert (shades == {255}) == (key == " ")


def expect_refusal(*arguments):
    before = {path: path.read_bytes() for path in Path().iterdir()}
    done = subprocess.run([PROGRAM, *arguments], capture_output=True)
    assert (done.returncode, done.stdout) == (2, b"") and b"--caption" in done.stderr
    assert before == {path: path.read_bytes() for path in Path().iterdir()}


check("Biscuit", 62, "--sample")
check("Biscuit  Jr.", 30, "--sample", "--oval", "70,50,250,320")

rng = random.Random(1)
small = b"P5 12 10 255\n" + rng.randbytes(120)
check("-Mo-", 4, "/dev/stdin", "--columns", "9", "--keys", "MRexo.:-", piped=small)

# The limits in package.stet have to find the picture, though the caption looks like an option.
Path("pet.pgm").write_bytes(small)
for name in ["-p", "--preview", "--", "--help"]:
    check(name, 12, "pet.pgm")

# A device gets its preview by another route.
command = [PROGRAM, "pet.pgm", "--caption", "Rex"]
assert subprocess.check_output([*command, "-p", "/dev/null"]) == subprocess.check_output(command)

expect_refusal("pet.pgm", "--caption", b"Zo\xeb")
expect_refusal("pet.pgm", "--caption")

Path("photo.pgm").write_bytes(b"P5 6400 400 255\n" + bytes(x // 25 for x in range(6400)) * 400)
banner = ["photo.pgm", "--keys", ALL_KEYS, "--columns", "320"]
check((ALL_KEYS * 4)[:320], 62, *banner)
expect_refusal(*banner, "--lines", "62", "--caption", "M" * 321)
