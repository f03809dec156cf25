#!/usr/bin/env python3
"""Saves the preview over each kind of file, by each kind of name, however the picture arrives."""
import itertools
import os
import subprocess
from pathlib import Path

PICTURE = b"P5 2 1 255\nAz"
PNG_START = b"\x89PNG\r\n\x1a\n"


def run(source, preview):
    command = [os.environ["PROGRAM"], source, "--columns", "8", "-p", preview]
    return subprocess.run(command, input=PICTURE, capture_output=True)


def folder():
    return {path.name: (path.is_symlink(), path.read_bytes()) for path in Path().iterdir()}


Path("pet.pgm").write_bytes(PICTURE)
mine = Path("mine")
os.symlink("mine", "link.png")
os.symlink("link.png", "far.png")
near_misses = [PNG_START[:at] + b"?" + PNG_START[at + 1 :] for at in range(8)]

sources = ["pet.pgm", "/dev/stdin", "--sample"]
for source, name in itertools.product(sources, ["mine", "link.png", "far.png"]):
    instructions = run(source, "new.png").stdout
    preview = Path("new.png").read_bytes()

    for contents in [b"", PNG_START, PNG_START + PICTURE]:
        mine.write_bytes(contents)
        done = run(source, name)
        found = (done.returncode, done.stdout, mine.read_bytes())
        assert found == (0, instructions, preview), (source, name, contents)

    for contents in [PICTURE, b"\n", PNG_START[:7], b" " + preview, *near_misses]:
        mine.write_bytes(contents)
        before = folder()
        done = run(source, name)
        found = (done.returncode, done.stdout, folder())
        assert found == (2, b"", before), (source, name, contents)
        assert f'"{name}", which isn\'t a PNG' in done.stderr.decode()

# A link that leads nowhere is a new name.
mine.unlink()
assert run("--sample", "far.png").returncode == 0 and mine.read_bytes().startswith(PNG_START)
