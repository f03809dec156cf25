// Reads Netpbm's grayscale format, in its binary (P5) and plain (P2) forms.
import ./picture { Picture, white }

pub table Problem | message: Str {
  not_pgm         | "it isn't a PGM picture (`magick PHOTO pet.pgm` makes one)"
  bad_number      | "it has something else where a number should be"
  no_pixels       | "its width or height is 0"
  bad_white       | "its value for white isn't from 1 to 65535"
  bad_pixel       | "it has a pixel that's brighter than its value for white"
  cut_short       | "it ends before its last pixel"
  cut_number      | "its last number may be cut short, since no space or line break follows it"
  extra_data      | "it goes on after its last pixel"
}

// The value that stands for white in a file.
type White = Int where 1 <= it <= 65_535

const spaces = ascii_set(" \t\n\r\u{b}\u{c}")
const line_ends = ascii_set("\n\r")
const digits = ascii_set("0123456789")

type Reader { bytes: [u8], at: Size } where at <= bytes.size

fn Reader.remaining(self) -> Size { @bytes.size - @at }

// A comment goes from a # up to the end of its line.
fn Reader.skip_comment(edit self) {
  if @bytes.get(@at) == '#' { @at += @bytes[@at..].find_in_or_end(line_ends) }
}

fn Reader.skip_blanks(edit self) {
  loop {
    @at = @bytes.skip(@at, spaces)
    if @bytes.get(@at) != '#' { return }
    @skip_comment()
  }
}

fn Reader.skip_line_break(edit self) {
  match @bytes[@at..] {
    ['\n', ..] => @at += 1
    ['\r', '\n', ..] => @at += 2
    else => {}
  }
}

fn Reader.number(edit self) -> Int {
  @skip_blanks()
  if @remaining() == 0 { fail Problem.cut_short }
  start = @at
  @at = @bytes.skip(start, digits)
  @bytes[start..@at].to_int() else fail Problem.bad_number
}

fn brightness(value: Int, file_white: White) -> u8 {
  if not (0 <= value <= file_white) { fail Problem.bad_pixel }
  u8((value * white + file_white / 2) / file_white)
}

// Whether a pixel could have another digit. A 0 may be padding, unless white has just one digit.
fn could_go_on(value: Int, file_white: White) -> Bool { max(value, 1) <= file_white / 10 }

fn Reader.plain_pixels(edit self, count: Size, file_white: White) -> List<u8> {
  var pixels = List<u8>()
  for at in 0..count {
    value = @number()
    ends_file = at == count - 1 and @remaining() == 0
    if ends_file and could_go_on(value, file_white) { fail Problem.cut_number }
    pixels.push(brightness(value, file_white))
  }

  pixels
}

// Just one space ends a binary header, since the first pixel may look like another.
fn Reader.end_binary_header(edit self) {
  @skip_comment()
  separator = @bytes.get(@at) else fail Problem.cut_short
  if not spaces.has(separator) { fail Problem.bad_number }
  @at += 1
}

fn Reader.binary_pixels(edit self, count: Size, file_white: White) -> List<u8> {
  @end_binary_header()
  pixel_size = if file_white < 256 { 1 } else { 2 }
  raster = @bytes.slice(@at, @at + count * pixel_size) else fail Problem.cut_short
  @at += raster.size

  var pixels = List.filled(count, white)
  for at in 0..count {
    value = if pixel_size == 1 { Int(raster[at]) } else { Int(raster.load_be16(2 * at)) }
    pixels[at] = brightness(value, file_white)
  }

  pixels
}

type Header { is_binary: Bool, width: Int, height: Int, file_white: White }
  where width >= 1 and height >= 1

// Whether a file that begins with these bytes, however few, could be a PGM picture.
pub fn could_start(bytes: [u8]) -> Bool {
  match bytes {
    [] | ['P'] | ['P', '2' | '5'] => true
    ['P', '2' | '5', next, ..] => spaces.has(next) or next == '#'
    else => false
  }
}

fn Reader.header(edit self) -> Header {
  if @bytes.size < 3 or not could_start(@bytes) { fail Problem.not_pgm }

  @at = 2
  width = @number()
  height = @number()
  file_white = White.of(@number()) else fail Problem.bad_white
  if width < 1 or height < 1 { fail Problem.no_pixels }
  Header { is_binary: @bytes[1] == '5', width, height, file_white }
}

// A file whose bytes from `start` to its end are just a picture's pixels, with nothing to convert.
pub data Raw { width: Size, height: Size, start: Size }

// Tells from a file's first bytes and its size whether it's raw, as nearly every photo is. If it
// isn't, or if those bytes don't have the whole header, it's left to `decode`.
pub fn as_raw(first_bytes: [u8], file_size: Size) -> Raw? {
  // A file that's cut short, or that goes on after its pixels, is never read in parts.
  claim if result is some(raw) { raw.start + raw.width * raw.height == file_size }

  var reader = Reader { bytes: first_bytes, at: 0 }
  Header { is_binary, width, height, file_white } = reader.header() catch _ { return none }
  if not is_binary or file_white != white { return none }
  reader.end_binary_header() catch _ { return none }
  if width.checked_mul(height) != file_size - reader.at { return none }
  Raw { width, height, start: reader.at }
}

pub fn decode(bytes: [u8]) -> Picture {
  var reader = Reader { bytes, at: 0 }
  Header { is_binary, width, height, file_white } = reader.header()

  // A pixel takes at least a byte, so a header can't make us allocate more than the file's size.
  if width > reader.remaining() / height { fail Problem.cut_short }
  count = width * height

  pixels = if is_binary {
    reader.binary_pixels(count, file_white)
  } else {
    reader.plain_pixels(count, file_white)
  }

  // In a binary picture, spaces and comments can't be told from more pixels.
  if is_binary { reader.skip_line_break() } else { reader.skip_blanks() }
  if reader.remaining() > 0 { fail Problem.extra_data }
  Picture { width, height, pixels }
}
