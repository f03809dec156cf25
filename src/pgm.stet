// Reads Netpbm's grayscale format, in its binary (P5) and plain (P2) forms.
import ./picture { Picture, white }

pub table Problem | message: Str {
  not_pgm         | "it isn't a PGM picture (`magick PHOTO pet.pgm` makes one)"
  bad_number      | "it has something else where a number should be"
  no_pixels       | "its width or height is 0"
  bad_white       | "its value for white isn't from 1 to 65535"
  bad_pixel       | "it has a pixel that's brighter than its value for white"
  cut_short       | "it ends before its last pixel"
  extra_data      | "it goes on after its last pixel"
}

// The value that stands for white in a file.
type White = Int where 1 <= it <= 65_535

const spaces = ascii_set(" \t\n\r\u{b}\u{c}")
const line_ends = ascii_set("\n\r")
const digits = ascii_set("0123456789")

type Reader { bytes: [u8], at: Size } where at <= bytes.size

fn Reader.remaining(self) -> Size { @bytes.size - @at }

// A comment goes from a # up to the end of its line.
fn Reader.skip_comment(edit self) {
  if @bytes.get(@at) == '#' { @at += @bytes[@at..].find_in_or_end(line_ends) }
}

fn Reader.skip_blanks(edit self) {
  loop {
    @at = @bytes.skip(@at, spaces)
    if @bytes.get(@at) != '#' { return }
    @skip_comment()
  }
}

fn Reader.number(edit self) -> Int {
  @skip_blanks()
  if @remaining() == 0 { fail Problem.cut_short }
  start = @at
  @at = @bytes.skip(start, digits)
  @bytes[start..@at].to_int() else fail Problem.bad_number
}

fn brightness(value: Int, file_white: White) -> u8 {
  if not (0 <= value <= file_white) { fail Problem.bad_pixel }
  u8((value * white + file_white / 2) / file_white)
}

fn Reader.plain_pixels(edit self, count: Size, file_white: White) -> List<u8> {
  var pixels = List<u8>()
  for _ in 0..count { pixels.push(brightness(@number(), file_white)) }
  pixels
}

fn Reader.binary_pixels(edit self, count: Size, file_white: White) -> List<u8> {
  // Just one space ends the header, since the first pixel may look like another.
  @skip_comment()
  separator = @bytes.get(@at) else fail Problem.cut_short
  if not spaces.has(separator) { fail Problem.bad_number }
  @at += 1

  pixel_size = if file_white < 256 { 1 } else { 2 }
  raster = @bytes.slice(@at, @at + count * pixel_size) else fail Problem.cut_short
  @at += raster.size

  var pixels = List.filled(count, white)
  for at in 0..count {
    value = if pixel_size == 1 { Int(raster[at]) } else { Int(raster.load_be16(2 * at)) }
    pixels[at] = brightness(value, file_white)
  }

  pixels
}

pub fn decode(bytes: [u8]) -> Picture {
  ['P', form, ..] = bytes else fail Problem.not_pgm
  if form is not '2' | '5' { fail Problem.not_pgm }

  var reader = Reader { bytes, at: 2 }
  width = reader.number()
  height = reader.number()
  file_white = White.of(reader.number()) else fail Problem.bad_white
  if width < 1 or height < 1 { fail Problem.no_pixels }

  // A pixel takes at least a byte, so a header can't make us allocate more than the file's size.
  if width > reader.remaining() / height { fail Problem.cut_short }
  count = width * height

  pixels = if form == '2' {
    reader.plain_pixels(count, file_white)
  } else {
    reader.binary_pixels(count, file_white)
  }

  reader.skip_blanks()
  if reader.remaining() > 0 { fail Problem.extra_data }
  Picture { width, height, pixels }
}
