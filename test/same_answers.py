#!/usr/bin/env python3
"""Checks that the built program writes, byte for byte, what it wrote before it was tuned."""
import hashlib
import random

from helpers import portrait


def photo(width, height, seed):
    """Smooth shades, with streaks like fur and some grain. It's all in integers, so it's the same
    on every machine."""
    rng = random.Random(seed)

    def texture(top, smoothness):
        values, value, speed = bytearray(), top * 128, 0
        for _ in range(width + 4096):
            speed += (rng.getrandbits(11) - 1024 - speed) // smoothness
            value = min(max(value + speed, 0), top * 256)
            values.append(value >> 8)
        return bytes(values)

    shades, fur, grain = texture(190, 64), texture(40, 2), bytes(n % 25 for n in range(256))
    rows = []
    for y in range(height):
        specks = rng.randbytes(width).translate(grain)
        parts = [shades[y // 2 % 4096 :], fur[-y // 3 % 4096 :], specks]
        total = sum(int.from_bytes(part[:width], "big") for part in parts)
        rows.append(total.to_bytes(width, "big"))
    return b"".join(rows)


def pgm(form, width, height, white, raster):
    return b"%s\n%d %d\n%d\n" % (form, width, height, white) + raster


def binary(width, height):
    return pgm(b"P5", width, height, 255, photo(width, height, seed=width))


def digest(*arguments, piped=None):
    return hashlib.sha256(b"".join(portrait(*arguments, piped=piped))).hexdigest()[:16]


def check(expected, picture, options=""):
    with open("pet.pgm", "wb") as file:
        file.write(picture)
    found = digest("pet.pgm", *options.split())
    assert found == expected, (picture[:20], options, found)


large = binary(3024, 4032)
check("e0b394e84278d368", large)
check("148cd10d1ff64964", large, "--columns 320 --lines 248")
check("daa9822b8d94e841", large, "--columns 1")
check("29ba3aa359768da7", large, "--without KM --gamma 0.6")
check("1e7aefecd82a3b2b", binary(1001, 333), "--keys MWoxi.:-/ --columns 131")
check("1f638cc2fe503235", binary(7, 5))
check("cc1a40ff31204c4c", binary(100_000, 3))
check("f18b103b259b578e", binary(3, 100_000))

pixels = photo(640, 480, seed=1)
for ending in [b"", b"\n", b"\r\n"]:
    check("aa925a972be3a34c", pgm(b"P5", 640, 480, 255, pixels) + ending)
check("0ad5c558c2044633", pgm(b"P5", 640, 480, 254, pixels))
check("d0563b36b97b945c", pgm(b"P5", 320, 480, 65535, pixels))
check("28c8a8d5b90d133e", pgm(b"P2", 640, 480, 300, b" ".join(b"%d" % shade for shade in pixels)))
check("b8ed605f7a8e2a2e", pgm(b"P5", 640, 480, 255, b"\x80" * len(pixels)))

assert digest("--sample") == "155a755183305951"
assert digest("/dev/stdin", piped=large) == "e0b394e84278d368"
