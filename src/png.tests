import codec

// The expected bytes and checksums come from Python's zlib.
test "a small picture, byte for byte" {
  expected = [
    "89504e470d0a1a0a",
    "0000000d494844520000000200000002080000000057dd52f8",
    "00000002494441547801ec1a7ed2",
    "0000000b49444154010600f9ff00005500aaff579290ea",
    "000000044944415403ad01ff1d2f5816",
    "0000000049454e44ae426082",
  ]

  picture = Picture { width: 2, height: 2, pixels: [0, 85, 170, 255] }
  expect codec.hex(encode(picture)) == expected.join("")
}

test "rows that exactly fill a block end the stream there" {
  file = encode(Picture { width: 65_534, height: 1, pixels: List.filled(65_534, u8(7)) })
  expect file.contains(concat(["IDAT", [1, 0xff, 0xff, 0, 0]]))
}
