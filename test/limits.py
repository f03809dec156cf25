#!/usr/bin/env python3
"""Types the largest portrait that's allowed."""
import os
import struct
import subprocess
from pathlib import Path

PROGRAM = os.environ["PROGRAM"]

# This is as wide as it's tall, in characters. The caption's two lines aren't counted.
Path("pet.pgm").write_text("P2 3 5 9  9 5 9  5 1 5  2 0 2  5 1 5  9 7 9\n")
options = ["--columns", "1000", "--lines", "5000", "--caption", "Rex"]
output = subprocess.check_output([PROGRAM, "pet.pgm", *options])
assert output.startswith(b"A typewriter portrait, 1,000 columns wide and 1,002 lines tall\n")
with open("preview.png", "rb") as preview:
    assert struct.unpack(">II", preview.read(24)[16:]) == (1000 * 12, 1002 * 20)
os.remove("preview.png")
