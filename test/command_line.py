#!/usr/bin/env python3
"""Runs the sample with no options, with its keys given in parts, and asks for help."""
from helpers import instructions, portrait

printed, preview = portrait("--sample")
assert b"80 columns wide and 62 lines tall" in printed and preview

# Keys that are given in parts make the same portrait as they do in one list.
for option, first, second in [("--without", "I", "K"), ("--keys", "M", ".")]:
    in_one_list = portrait("--sample", option, first + second)
    assert portrait("--sample", option, first, option, second) == in_one_list

assert b"usage" in instructions("--help")
