#!/usr/bin/env python3
"""Sends the preview and the instructions to devices, which are written to and never replaced."""
import os
import random
from pathlib import Path
from subprocess import DEVNULL

from helpers import instructions, portrait, run

# A device gets its preview by another route, and the instructions are the same.
Path("pet.pgm").write_bytes(b"P5 12 10 255\n" + random.Random(1).randbytes(120))
commands = [["--sample"], ["pet.pgm", "--caption", "Rex"]]
printed = [instructions(*command, "--preview", "/dev/null") for command in commands]
assert os.listdir() == ["pet.pgm"]
assert printed == [instructions(*command) for command in commands]

# A device or a pipe can take both.
small = ["--sample", "--columns", "8"]
text, png = portrait(*small)
assert run(*small, "--preview", "/dev/null", stdout=DEVNULL).returncode == 0
assert instructions(*small, "--preview", "/dev/stdout") == png + text

if os.path.exists("/dev/full"):
    full = run("--sample", "--preview", "/dev/full")
    assert (full.returncode, full.stdout) == (3, b"") and b"the disk is full" in full.stderr

# Only a regular file is at risk, so a terminal can give the picture and take all that's printed.
keyboard, terminal = os.openpty()
os.write(keyboard, b"P2 1 1 1 0\n\x04")
streams = {"stdin": terminal, "stdout": terminal, "stderr": terminal}
assert run("/dev/stdin", "--columns", "1", **streams).returncode == 0
