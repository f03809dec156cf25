#!/usr/bin/env python3
"""Saves the preview over each kind of file, by each kind of name, however the picture arrives."""
import itertools
import os
import signal
import subprocess
from pathlib import Path

from helpers import PNG_START, PROGRAM, expect_refusal, instructions

PICTURE = b"P5 2 1 255\nAz"
Path("pet.pgm").write_bytes(PICTURE)
mine = Path("mine")
os.symlink("mine", "link.png")
os.symlink("link.png", "far.png")
near_misses = [PNG_START[:at] + b"?" + PNG_START[at + 1 :] for at in range(8)]

sources = ["pet.pgm", "/dev/stdin", "--sample"]
for source, name in itertools.product(sources, ["mine", "link.png", "far.png"]):
    save_to = [source, "--columns", "8", "-p"]
    printed = instructions(*save_to, "new.png", piped=PICTURE)
    preview = Path("new.png").read_bytes()

    for contents in [b"", PNG_START, PNG_START + PICTURE]:
        mine.write_bytes(contents)
        found = (instructions(*save_to, name, piped=PICTURE), mine.read_bytes())
        assert found == (printed, preview), (source, name, contents)

    for contents in [PICTURE, b"\n", PNG_START[:7], b" " + preview, *near_misses]:
        mine.write_bytes(contents)
        expect_refusal(f'"{name}", which isn\'t a PNG', *save_to, name, piped=PICTURE)

# A link is another name for the picture. A pipe hides its name, but it still isn't a PNG.
for picture in [PICTURE, b"P2 1 1 1 0"]:
    mine.write_bytes(picture)
    expect_refusal("would overwrite the picture", "mine", "-p", "link.png")
    expect_refusal("isn't a PNG", "/dev/stdin", "--columns", "8", "-p", "mine", piped=picture)

# A link that leads nowhere is a new name.
mine.unlink()
instructions("--sample", "--columns", "8", "-p", "far.png")
assert mine.read_bytes().startswith(PNG_START)


def save_through_link(meanwhile):
    """Stops a poster's save partway, to write a note in the link's file and call `meanwhile`."""
    command = [PROGRAM, "--sample", "--columns", "400", "--lines", "310"]
    for _ in range(50):
        mine.write_bytes(b"")
        names = set(os.listdir())
        job = subprocess.Popen([*command, "-p", "link.png"], stdout=subprocess.DEVNULL)
        while job.poll() is None and set(os.listdir()) == names:
            pass
        job.send_signal(signal.SIGSTOP)
        if job.returncode is None:
            os.waitid(os.P_PID, job.pid, os.WSTOPPED | os.WEXITED | os.WNOWAIT)
        is_partway = any(os.path.getsize(new) < 20_000_000 for new in set(os.listdir()) - names)
        if is_partway:
            mine.write_bytes(b"my notes")
            meanwhile()
        job.send_signal(signal.SIGCONT)
        code = job.wait()
        if is_partway:
            return code
    raise AssertionError("the save was never caught partway")


# The link is removed, or leads to nothing, to a PNG or to itself.
for target in [None, "nothing", "new.png", "link.png"]:

    def change_link():
        os.remove("link.png")
        if target:
            os.symlink(target, "link.png")

    assert (save_through_link(change_link), mine.read_bytes()) == (2, b"my notes"), target
    Path("link.png").unlink(missing_ok=True)
    os.symlink("mine", "link.png")
