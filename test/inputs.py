#!/usr/bin/env python3
"""Gives a picture by its name and through a pipe, and offers ones that have to be refused."""
from pathlib import Path

from helpers import expect_refusal, instructions

FACE = b"P2 6 4 9\n9 2 9 9 2 9\n7 0 4 4 0 7\n8 5 1 1 5 8\n9 8 3 3 8 9\n"


def after_heading(printed):
    text = printed.decode()
    return text[text.index("\nLine 1\n") :]


Path("pet.pgm").write_bytes(FACE)
assert after_heading(instructions("pet.pgm", "--columns", "8")) == """
Line 1
  pass 1  col   1:  .  j  _  2×,  _  L  .
  pass 2  col   1:  ␣  j  F  2×,  3  L

Line 2
  pass 1  col   1:  .  3  T  2×_  E  F  .
  pass 2  col   1:  2×'  L  Q  #  /  ␣  '

Line 3
  pass 1  col   1:  ␣  '  ?  2×j  C  '
  pass 2  col   1:  ␣  '  .  2×T  ␣  '
"""

assert after_heading(instructions("/dev/stdin", "--columns", "5", piped=FACE)) == """
Line 1
  pass 1  col   1:  ;  p  _  j  ;
  pass 2  col   1:  ␣  L  ;  g

Line 2
  pass 1  col   1:  '  ?  y  F  '
  pass 2  col   1:  ␣  ?  T
"""

for picture in [b"P5 2 1 255\nAz#ABCDEFG", b"P5 1 1 65535\nAz\n\n"]:
    expect_refusal("goes on after its last pixel", "/dev/stdin", piped=picture)

expect_refusal("no such file or folder", "missing")
