#!/usr/bin/env python3
"""Sends the instructions and the preview to each kind of file, and checks that neither is lost."""
import os
import socket
import tempfile
from pathlib import Path

from helpers import portrait, run

SAMPLE = ["--sample", "--columns", "8"]
instructions, png = portrait(*SAMPLE)

os.symlink("preview.png", "link")
names = ["preview.png", "./preview.png", "link", "other"]
for printed_to in names:
    for saved_to in [None, *names]:
        printed, saved = Path(printed_to), Path(saved_to or "preview.png")
        saved.write_bytes(png[:8])  # An earlier case may have left its instructions there.
        options = ["--preview", saved_to] if saved_to else []
        with open(printed_to, "wb") as file:
            done = run(*SAMPLE, *options, stdout=file)
        expected = (2, b"", b"") if printed.samefile(saved) else (0, instructions, png)
        found = (done.returncode, printed.read_bytes(), saved.read_bytes())
        assert found == expected, (printed_to, saved_to)
        assert (b"would overwrite the instructions" in done.stderr) == printed.samefile(saved)

# These have no name.
with tempfile.TemporaryFile() as file:
    assert run(*SAMPLE, stdout=file).returncode == 0
    file.seek(0)
    assert file.read() == instructions

reader, writer = socket.socketpair()
assert run(*SAMPLE, stdout=writer).returncode == 0
writer.close()
assert reader.makefile("rb").read() == instructions
