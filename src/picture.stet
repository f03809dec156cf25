pub const white: u8 = 255

// A grayscale picture. Its pixels go row by row, from 0 for black to 255 for white.
pub data Picture { width: Size, height: Size, pixels: List<u8> }
  where width >= 1 and height >= 1 and pixels.size == width * height

pub fn Picture.row(self, y: Size) -> [u8] { @pixels[y * @width..(y + 1) * @width] }
