import codec
import random
import ./picture { Picture }
import ./plain

fn encode(picture: Picture, rows_at_once: Size = 1) -> List<u8> {
  var (encoder, file) = Encoder.start(picture.width, picture.height)
  for band in picture.pixels.chunks(picture.width * rows_at_once) {
    rows = Rows.drawn(picture.width, band.size / picture.width, (edit bytes) => {
      for y, row in band.chunks(picture.width) {
        bytes.chunk(y, picture.width + 1)[1..].copy_from(row)
      }
    })

    encoder.add(rows, piece => file.extend(piece))
  }

  file + encoder.finish()
}

// The expected bytes and checksums come from Python's zlib.
test "a small picture, byte for byte" {
  expected = [
    "89504e470d0a1a0a",
    "0000000d494844520000000200000002080000000057dd52f8",
    "00000002494441547801ec1a7ed2",
    "0000000b49444154010600f9ff00005500aaff579290ea",
    "000000044944415403ad01ff1d2f5816",
    "0000000049454e44ae426082",
  ]

  picture = Picture { width: 2, height: 2, pixels: [0, 85, 170, 255] }
  expect codec.hex(encode(picture)) == expected.join("")
}

test "rows that exactly fill a block end the stream there" {
  file = encode(Picture { width: 65_534, height: 1, pixels: List.filled(65_534, u8(7)) })
  expect file.contains(concat(["IDAT", [1, 0xff, 0xff, 0, 0]]))
}

// These widths end rows before, at and after the end of a block.
test "the file is the plain one's, however its rows are added" {
  set_time_limit(120s)
  (width, height) = each((1, 1), (999, 70), (65_533, 3), (65_534, 5), (65_535, 2), (140_000, 2))
  var rng = random.new(1)
  pixels = List.filled_by(width * height, _ => u8(rng.below(256)))
  picture = Picture { width, height, pixels }
  expect encode(picture, rows_at_once: each(1, 3)) == plain.png(picture)
}
