pub const white: u8 = 255

// A grayscale picture. Its pixels go row by row, from 0 for black to 255 for white.
pub data Picture { width: Size, height: Size, pixels: List<u8> }
  where width >= 1 and height >= 1 and pixels.size == width * height

pub fn Picture.row(self, y: Size) -> [u8] { @pixels[y * @width..(y + 1) * @width] }

// The pixels in `from..to`, with zeros for any that are past the picture's end.
pub fn Picture.part(self, from: Size, to: Size) -> List<u8> {
  var pixels = copy @pixels[from..min(to, @pixels.size)]
  pixels.grow_to(to - from, 0)
  pixels
}
