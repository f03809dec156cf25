"""What the scripts share. Each runs the built program, $PROGRAM, in an empty folder of its own."""
import os
import re
import struct
import subprocess
import zlib
from pathlib import Path
from subprocess import PIPE

PROGRAM = os.environ["PROGRAM"]
ALL_KEYS = "".join(map(chr, range(33, 127)))
PNG_START = b"\x89PNG\r\n\x1a\n"


def run(*arguments, piped=None, stdin=None, stdout=PIPE, stderr=PIPE):
    command = [PROGRAM, *arguments]
    return subprocess.run(command, input=piped, stdin=stdin, stdout=stdout, stderr=stderr)


def instructions(*arguments, piped=None):
    """What's printed by a run that has to succeed."""
    done = run(*arguments, piped=piped)
    assert done.returncode == 0, (arguments, done.stderr)
    return done.stdout


def portrait(*arguments, piped=None):
    """The instructions and the preview."""
    return instructions(*arguments, piped=piped), Path("preview.png").read_bytes()


def folder():
    return {path.name: (path.is_symlink(), path.read_bytes()) for path in Path().iterdir()}


def expect_refusal(message, *arguments, piped=None):
    """The run has to leave every file as it was, and make no new one."""
    before = folder()
    done = run(*arguments, piped=piped)
    assert (done.returncode, done.stdout) == (2, b""), (arguments, done.returncode)
    assert message.encode() in done.stderr, (arguments, done.stderr)
    assert folder() == before, arguments


def png_rows(data):
    assert data[:8] == PNG_START
    at, chunks = 8, {}
    while at < len(data):
        size, kind = struct.unpack_from(">I4s", data, at)
        body = data[at + 8 : at + 8 + size]
        assert struct.unpack_from(">I", data, at + 8 + size)[0] == zlib.crc32(kind + body)
        chunks.setdefault(kind, []).append(body)
        at += size + 12
    width, height = struct.unpack_from(">II", chunks[b"IHDR"][0])
    raw = zlib.decompress(b"".join(chunks[b"IDAT"]))
    assert len(raw) == (width + 1) * height
    return [raw[y * (width + 1) + 1 : (y + 1) * (width + 1)] for y in range(height)]


def sections(printed):
    """The instructions for each line, from its number on."""
    return printed.decode().split("\nLine ")[1:]


def keys_of_pass(text):
    steps = " ".join(re.findall(r"col +\d+:(.*)", text)).split()
    parts = (step.rpartition("×") for step in steps)
    return "".join(key.replace("␣", " ") * int(count or 1) for count, _, key in parts)
