fn binary(header: Str, raster: [u8]) -> List<u8> { concat([header, raster]) }

expect decode("P2 3 2 255 0 1 2 253 254 255")
  == Picture { width: 3, height: 2, pixels: [0, 1, 2, 253, 254, 255] }

test "comments and any spacing are allowed between numbers" {
  expect decode("P2# made by hand\r\n2\t1 # size\n#\n255\n7\n8\n").pixels == [7, 8]
  expect decode(binary("P5 2 1 255# white\n", [7, 8])).pixels == [7, 8]
}

test "binary pixels may look like spaces or comments" {
  expect decode(binary("P5 3 1 255\n", "\n# ")).pixels == [10, 35, 32]
}

test "pixels are scaled by the file's value for white" {
  expect decode("P2 3 1 2 0 1 2").pixels == [0, 128, 255]
  expect decode(binary("P5 3 1 65535\n", [0, 255, 128, 0, 255, 255])).pixels == [1, 128, 255]
  expect decode(binary("P5 1 1 256\n", [1, 0])).pixels == [255]
}

test "a damaged picture is refused, with the reason" {
  expect decode(each("", "P", "P6 1 1 255 abc", "GIF89a")) fails :not_pgm
  expect decode(
    each("P2 x 1 255 0", "P2 -1 1 255 0", "P2 1 1 255 x", "P5 1 1 255xy")
  ) fails :bad_number
}

expect decode("P2 99999999999999999999 1 255 0") fails :bad_number
expect decode(each("P2 0 1 255", "P2 1 0 255")) fails :no_pixels
expect decode(each("P2 1 1 0 0", "P2 1 1 65536 0")) fails :bad_white
expect decode(each("P2 1 1 9 10", "P5 1 1 9 a")) fails :bad_pixel
expect decode(each("P2 2 1 255 100", "P5 2 1 255 a", "P5 1 1 999 a")) fails :cut_short
expect decode("P5 9000000000000000000 9000000000000000000 255 a") fails :cut_short
expect decode(each("P2 1 1 255 0 0", "P5 1 1 255 ab")) fails :extra_data

type Side = Int where 1 <= it <= 6

test "both forms read back as they were written" (width: Side, height: Side, values: [u8; 36]) {
  pixels = copy values[..width * height]
  expected = Picture { width, height, pixels }
  expect decode(binary("P5\n{width} {height}\n255\n", pixels)) == expected

  plain = "P2\n{width} {height}\n255\n{pixels.map(value => "{value}").join(" ")}"
  expect decode("{plain}\n") == expected
  if pixels[pixels.size - 1] > 25 {
    expect decode(plain) == expected
  } else {
    expect decode(plain) fails :cut_number
  }
}

test "a binary picture that's cut anywhere is refused" {
  whole = "P5 # pet\n3 2 255\nabcdef"
  expect decode(whole[..each(0..whole.size)]) fails _
}

test "a plain picture that's cut inside its last number is refused" {
  expect decode(each("P2 2 1 255 100 25", "P2 2 1 255 100 2")) fails :cut_number
}

test "a last number that has to be whole needs nothing after it" {
  expect decode("P2 1 1 255 26").pixels == [26]
  expect decode("P2 1 1 9 0").pixels == [0]
}

test "no cut turns a picture into another one" (drawn: [u16; 2]) {
  file_white = each(1, 9, 10, 100, 255, 256, 65_535)
  values = drawn.map(value => u16(Int(value) % (file_white + 1)))
  header = "# pet\n2 1 {file_white}\n"
  raster = values.flat_map(value => copy value.be_bytes()[Int(file_white < 256)..])
  padded = values.map(value => Int(value).zero_pad("{file_white}".size))
  whole = each(
    binary("P5 {header}", raster),
    binary("P2 {header}", "{values[0]} {values[1]}\n"),
    binary("P2 {header}", "{padded[0]} {padded[1]} # the end\r\n"),
  )

  expected = decode(whole)
  for size in 0..whole.size {
    found = decode(whole[..size]) catch _ { continue }
    expect found == expected
  }
}

test "only white space or a comment may follow P2 or P5" {
  (form, pixels) = each(("P2", "65 122"), ("P5", "Az"))
  for next in u8(0)..=255 {
    bytes = concat([form, [next], "\n2 1 255\n", pixels])
    if next is ' ' | '\t'..='\r' | '#' {
      expect decode(bytes) == Picture { width: 2, height: 1, pixels: [65, 122] }
    } else {
      expect decode(bytes) fails :not_pgm
      expect as_raw(bytes, bytes.size) is none
    }
  }

  expect decode(form) fails :not_pgm
}

test "only one line break may follow a binary picture's last pixel" (raster: [u8; 2], other: u8) {
  whole = binary(each("P5 2 1 255\n", "P5 1 1 65535\n"), raster)
  expected = decode(whole)

  // Every ending of up to three of these bytes.
  var endings: List<List<u8>> = [[]]
  for _ in 0..3 {
    endings = endings.flat_map(start => [other, '\n', '\r', ' ', '#'].map(next => start + [next]))
    for ending in endings {
      bytes = whole + ending
      if ending == [10] or ending == [13, 10] {
        expect decode(bytes) == expected
      } else {
        expect decode(bytes) fails :extra_data
        expect as_raw(bytes, bytes.size) is none
      }
    }
  }
}

test "a plain picture may end in spaces and comments" {
  expect decode("P2 2 1 255 7 8{each(" ", "\r", "\n\n", "#9", "\n  # the end\n\n")}").pixels
    == [7, 8]
}

test "no damage makes the reader panic" (position: u8, new_byte: u8, is_plain: Bool) {
  var bytes = binary(if is_plain { "P2 #\n2 1 300 0 299\n" } else { "P5 #\n2 1 30000\nabcd" }, [])
  bytes[position % bytes.size] = new_byte
  _ = decode(bytes) catch _ { return }
}

test "a file is only raw once its whole header has been seen" {
  whole = "P5 # pet\n3 2 255\nabcdef"
  seen = each(0..=whole.size)
  expect as_raw(whole[..seen], whole.size)
    == if seen < 17 { none } else { Raw { width: 3, height: 2, start: 17 } }
}

test "a file that has to be converted or refused isn't raw" {
  file = each("P2 1 1 255 7", "P5 1 1 254 a", "P5 1 1 256 ab", "P5 2 1 255 a", "P5 1 1 255 ab")
  expect as_raw(file, file.size) is none
}

expect as_raw("P5 4294967296 4294967296 255 ", 29) is none

test "whatever is raw has the pixels that decoding gives" (position: u8, new_byte: u8) {
  var bytes = binary("P5 #\n3 2 255\n", " #\n123")
  bytes[position % bytes.size] = new_byte
  Raw { width, height, start } = as_raw(bytes, bytes.size) else return
  expect decode(bytes) == Picture { width, height, pixels: bytes[start..] }
}
