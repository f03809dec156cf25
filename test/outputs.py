#!/usr/bin/env python3
"""Sends the instructions and the preview to each kind of place, and checks that neither is lost."""
import os
import socket
import subprocess
import tempfile
from pathlib import Path


def run(preview, stdout):
    command = [os.environ["PROGRAM"], "--sample", "--columns", "8", *preview]
    return subprocess.run(command, stdout=stdout, stderr=subprocess.PIPE)


instructions = run([], subprocess.PIPE).stdout
png = Path("preview.png").read_bytes()

os.symlink("preview.png", "link")
names = ["preview.png", "./preview.png", "link", "other"]
for printed_to in names:
    for saved_to in [None, *names]:
        printed, saved = Path(printed_to), Path(saved_to or "preview.png")
        saved.write_bytes(png[:8])  # An earlier case may have left its instructions there.
        with open(printed_to, "wb") as file:
            code = run(["--preview", saved_to] if saved_to else [], file).returncode
        expected = (2, b"", b"") if printed.samefile(saved) else (0, instructions, png)
        assert (code, printed.read_bytes(), saved.read_bytes()) == expected, (printed_to, saved_to)

# A device or a pipe isn't replaced, so it can take both.
assert run(["--preview", "/dev/null"], subprocess.DEVNULL).returncode == 0
assert run(["--preview", "/dev/stdout"], subprocess.PIPE).stdout == png + instructions

# These have no name.
with tempfile.TemporaryFile() as file:
    assert run([], file).returncode == 0
    file.seek(0)
    assert file.read() == instructions

reader, writer = socket.socketpair()
assert run([], writer).returncode == 0
writer.close()
assert reader.makefile("rb").read() == instructions

# The picture can't take the instructions either.
PICTURE = b"P5 2 1 255\nAz"
pet = Path("pet.pgm")
pet.write_bytes(PICTURE)
with open(pet, "ab") as file:
    done = subprocess.run([os.environ["PROGRAM"], "pet.pgm"], stdout=file, stderr=subprocess.PIPE)
assert (done.returncode, pet.read_bytes()) == (2, PICTURE)
assert done.stderr == b"petportrait: the instructions would be written to the picture's own file\n"
