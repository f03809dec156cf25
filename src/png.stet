// Writes a picture as a PNG, which any viewer can show. It isn't compressed.
import crc
import ./adler
import ./picture { Picture }

// The format's limit on a width or a height.
pub const max_side = (1 << 31) - 1

const signature: [u8; 8] = [0x89, 'P', 'N', 'G', '\r', '\n', 0x1a, '\n']
const zlib_header: [u8; 2] = [0x78, 0x01]
const max_block_size = 65_535
const no_filter: u8 = 0

fn add_chunk(edit file: List<u8>, kind: Str, body: [u8]) {
  file.put_be32(u32(body.size))
  file.extend(kind)
  file.extend(body)
  file.put_be32(crc.crc32(crc.crc32(0, kind), body))
}

fn header(picture: Picture) -> List<u8> {
  var body = List<u8>()
  body.put_be32(u32(picture.width))
  body.put_be32(u32(picture.height))
  body.extend([8, 0, 0, 0, 0])  // 8 bits of gray, with the standard methods and no interlacing
  body
}

fn stored_block(bytes: [u8], is_last: Bool) -> List<u8> {
  var block: List<u8> = [if is_last { 1 } else { 0 }]
  block.put_le16(u16(bytes.size))
  block.put_le16(~u16(bytes.size))
  block.extend(bytes)
  block
}

pub fn encode(picture: Picture) -> List<u8> {
  require picture.width <= max_side, picture.height <= max_side

  var rows = List<u8>()
  for y in 0..picture.height {
    rows.push(no_filter)
    rows.extend(picture.row(y))
  }

  var file = List<u8>()
  file.extend(signature)
  add_chunk(edit file, "IHDR", header(picture))

  // A reader joins the IDAT chunks into one zlib stream.
  add_chunk(edit file, "IDAT", zlib_header)
  for start in 0..rows.size by max_block_size {
    end = min(start + max_block_size, rows.size)
    add_chunk(edit file, "IDAT", stored_block(rows[start..end], is_last: end == rows.size))
  }

  add_chunk(edit file, "IDAT", adler.sums_of(rows).checksum().be_bytes())
  add_chunk(edit file, "IEND", [])
  file
}
