#!/usr/bin/env python3
"""Types the largest portrait that's allowed, and offers pictures that have no end."""
import os
import struct
import subprocess
import time
from pathlib import Path

from helpers import PROGRAM, instructions

# This is as wide as it's tall, in characters. The caption's two lines aren't counted.
Path("pet.pgm").write_text("P2 3 5 9  9 5 9  5 1 5  2 0 2  5 1 5  9 7 9\n")
options = ["--columns", "1000", "--lines", "5000", "--caption", "Rex"]
output = instructions("pet.pgm", *options)
assert output.startswith(b"A typewriter portrait, 1,000 columns wide and 1,002 lines tall\n")
with open("preview.png", "rb") as preview:
    assert struct.unpack(">II", preview.read(24)[16:]) == (1000 * 12, 1002 * 20)
os.remove("preview.png")


def expect_not_pgm(job, name):
    try:
        output, errors = job.communicate(timeout=5)
    finally:
        job.kill()
    assert (job.returncode, output) == (2, b"") and b"it isn't a PGM picture" in errors, name
    assert not os.path.exists("preview.png")


def start(picture, stdin=None):
    pipe = subprocess.PIPE
    return subprocess.Popen([PROGRAM, picture], stdin=stdin, stdout=pipe, stderr=pipe)


def offer_open_pipe(first_bytes):
    reader, writer = os.pipe()
    os.write(writer, first_bytes)
    expect_not_pgm(start("/dev/stdin", reader), first_bytes[:9])
    os.close(reader)
    os.close(writer)


# No byte is waited for after the first one that's wrong. The pipes come first, since code that read
# the others to their ends would take all the memory.
for good, allowed in [(b"", b"P"), (b"P", b"25"), (b"P5", b" \t\n\r\v\f#")]:
    for byte in set(range(256)) - set(allowed):
        offer_open_pipe(good + bytes([byte]))

offer_open_pipe(bytes(4096))
expect_not_pgm(start("/dev/zero"), "/dev/zero")

with open("film", "wb", buffering=0) as film:
    film.truncate(1 << 36)
    expect_not_pgm(start("film"), "a huge file")

    job = start("film")
    for _ in range(1_000_000):
        film.write(b"P6")
        if job.poll() is not None:
            break
    expect_not_pgm(job, "a file that keeps changing")
os.remove("film")

# A good start may come a byte at a time.
reader, writer = os.pipe()
job = start("/dev/stdin", reader)
for byte in b"P2 1 1 1 0":
    os.write(writer, bytes([byte]))
    time.sleep(0.02)
os.close(writer)
assert job.communicate()[0].startswith(b"A typewriter portrait") and job.returncode == 0
