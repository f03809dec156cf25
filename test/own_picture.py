#!/usr/bin/env python3
"""Sends each stream to the picture's own file, by each kind of name, and expects it unchanged."""
import itertools
import os
from pathlib import Path
from subprocess import PIPE

from helpers import run

REFUSAL = b"petportrait: the instructions would be written to the picture's own file\n"
pet, preview = Path("pet.pgm"), Path("preview.png")
pet.touch()
os.symlink("pet.pgm", "link")
os.link("pet.pgm", "twin")


def outcome(source, options, stdout, stderr):
    preview.unlink(missing_ok=True)
    with open(pet, "rb") as stdin:
        done = run(source, "--columns", "4", *options, stdin=stdin, stdout=stdout, stderr=stderr)
    return done.returncode, done.stdout, done.stderr, preview.exists()


# The options give no message, a warning and a refusal. The modes are a shell's >>, 1<> and >.
for picture, source, name, mode, options in itertools.product(
    [b"P5 2 1 255\nAz", b"P2 2 1 9 1 8\n"],
    ["pet.pgm", "link", "twin", "/dev/stdin"],
    ["pet.pgm", "twin"],
    ["ab", "r+b", "wb"],
    [[], ["--keys", "M½"], ["--keys", ""]],
):
    case = (picture, source, name, mode, options)
    pet.write_bytes(picture)
    with open(name, mode) as file:
        before = pet.read_bytes()
        assert outcome(source, options, file, PIPE) == (2, None, REFUSAL, False), case
        assert outcome(source, options, file, file) == (2, None, None, False), case

        # Messages are left out, and the run is otherwise the same.
        code, output, _, has_preview = outcome(source, options, PIPE, PIPE)
        assert outcome(source, options, PIPE, file) == (code, output, None, has_preview), case
    assert pet.read_bytes() == before, case
