#!/usr/bin/env python3
"""Stops the program partway through a picture, changes the file, and expects the new portrait."""
import itertools
import os
import signal
import sys
import time
from pathlib import Path
from subprocess import PIPE, Popen

from helpers import PROGRAM, portrait

ARGUMENTS = ["pet.pgm", "--columns", "20"]
pet = Path("pet.pgm")

if not Path("/proc/self/io").exists():
    Path(os.environ["SKIP_FILE"]).write_text("can't tell how much a process has read")
    sys.exit()


def bytes_read(job):
    return int(Path(f"/proc/{job.pid}/io").read_text().split()[1])


def has_ended(job):
    return os.waitid(os.P_PID, job.pid, os.WEXITED | os.WNOHANG | os.WNOWAIT) is not None


def run_with_change(before, change):
    for _ in range(200):
        pet.write_bytes(before)
        job = Popen([PROGRAM, *ARGUMENTS], stdout=PIPE, stderr=PIPE)
        try:
            while not has_ended(job) and bytes_read(job) < len(before) // 20:
                pass
            os.kill(job.pid, signal.SIGSTOP)
            os.waitid(os.P_PID, job.pid, os.WSTOPPED | os.WEXITED | os.WNOWAIT)
            if not has_ended(job) and bytes_read(job) < len(before) // 2:
                time.sleep(0.02)  # Some disks' clocks tick only this often.
                change()
                os.kill(job.pid, signal.SIGCONT)
                output, errors = job.communicate()
                return job.returncode, output, errors
        except PermissionError:  # It ended just as it was looked at.
            pass
        job.kill()
        job.communicate()
    raise AssertionError("the read was never caught partway")


def check(before, after, change, name):
    pet.write_bytes(after)
    printed, preview = portrait(*ARGUMENTS)
    found = run_with_change(before, change)
    assert found == (0, printed, b""), (name, found[0], found[2])
    assert Path("preview.png").read_bytes() == preview, name


def plain(top, bottom):
    return b"P2 2000 1500 255\n" + b"%d\n" % top * 1_500_000 + b"%d\n" % bottom * 1_500_000


def sixteen_bits(height):
    return b"P5 2000 %d 65535\n" % height + b"zz" * 1000 * height + b"AA" * 1000 * height


for before, after in [(plain(100, 0), plain(255, 100)), (sixteen_bits(1500), sixteen_bits(1600))]:
    check(before, after, lambda: pet.write_bytes(after), after[:18])


# Each form has its header, the bytes of a dark pixel and a light one, and what follows the pixels.
FORMS = [
    (b"P5 2000 %d 255\n", b"A", b"z", b""),
    (b"P5 2000 %d 255\n", b"A", b"z", b"\n"),
    (b"P5 2000 %d 127\n", b"A", b"z", b""),
    (b"P5 2000 %d 65535\n", b"AA", b"zz", b""),
    (b"P2 2000 %d 9\n", b"1 ", b"8 ", b""),
]


def two_tones(form, height, is_dark_on_top):
    header, dark, light, end = form
    top, bottom = (dark, light) if is_dark_on_top else (light, dark)
    return header % height + top * 1000 * height + bottom * 1000 * height + end


def in_place(after):
    with open(pet, "r+b") as file:
        file.write(after)
        file.truncate()


def with_its_time_put_back(after):
    was = pet.stat()
    pet.write_bytes(after)
    os.utime(pet, ns=(was.st_atime_ns, was.st_mtime_ns))


for form, height, write in itertools.product(
    FORMS, [3600, 4000, 4400], [in_place, with_its_time_put_back]
):
    before, after = two_tones(form, 4000, True), two_tones(form, height, False)
    check(before, after, lambda: write(after), (form, height, write.__name__))
