// Writes a picture as a PNG, which any viewer can show, a few rows at a time. It isn't compressed.
import crc
import ./adler

// The format's limit on a width or a height.
pub const max_side = (1 << 31) - 1

pub const signature: [u8; 8] = [0x89, 'P', 'N', 'G', '\r', '\n', 0x1a, '\n']
const zlib_header: [u8; 2] = [0x78, 0x01]
const max_block_size = 65_535

// Some rows as the file stores them. Each starts with a 0, which says that it isn't filtered.
pub type Rows { pub readonly bytes: List<u8>, sums: adler.Sums }

// `draw` gets `count` rows of zeros, and leaves the first byte of each alone.
pub fn Rows.drawn(width: Size, count: Size, draw: fn(edit [u8])) -> Rows {
  var bytes = List.filled((width + 1) * count, u8(0))
  draw(edit bytes)
  sums = adler.sums_of(bytes)
  Rows { bytes, sums }
}

pub type Encoder {
  left_in_picture: Size,
  left_in_block: Size = 0,
  block_crc: u32 = 0,
  sums: adler.Sums = adler.sums_of([]),

  // For proofs: the picture's size, and all the rows that have been added.
  pub readonly size: ProofOnly<(Size, Size)>,
  pub readonly rows: ProofOnly<List<u8>> = proof_only([]),
}

fn add_chunk(edit file: List<u8>, kind: Str, body: [u8]) {
  file.put_be32(u32(body.size))
  file.extend(kind)
  file.extend(body)
  file.put_be32(crc.crc32(crc.crc32(0, kind), body))
}

fn header(width: Size, height: Size) -> List<u8> {
  var body = List<u8>()
  body.put_be32(u32(width))
  body.put_be32(u32(height))
  body.extend([8, 0, 0, 0, 0])  // 8 bits of gray, with the standard methods and no interlacing
  body
}

// Returns the start of the file too.
pub fn Encoder.start(width: Size, height: Size) -> (Encoder, List<u8>) {
  require width <= max_side, height <= max_side
  claim result.0.size == (width, height) and result.0.rows.size == 0

  var file = List<u8>()
  file.extend(signature)
  add_chunk(edit file, "IHDR", header(width, height))

  // A reader joins the IDAT chunks into one zlib stream.
  add_chunk(edit file, "IDAT", zlib_header)
  (Encoder { left_in_picture: (width + 1) * height, size: proof_only((width, height)) }, file)
}

// Each stored block of the stream has a chunk of its own. Returns what comes before its bytes.
fn Encoder.start_block(edit self) -> List<u8> {
  @left_in_block = min(@left_in_picture, max_block_size)

  var start = List<u8>()
  start.put_be32(u32(5 + @left_in_block))
  start.extend("IDAT")
  start.push(if @left_in_block == @left_in_picture { 1 } else { 0 })
  start.put_le16(u16(@left_in_block))
  start.put_le16(~u16(@left_in_block))
  @block_crc = crc.crc32(0, start[4..])
  start
}

// Adds the next rows, and passes their part of the file to `write`.
pub fn Encoder.add<E>(edit self, rows: Rows, write: fn([u8]) fails E) {
  require rows.bytes.size <= @left_in_picture
  claim @size == old @size and @rows == old @rows + rows.bytes

  @rows = proof_only(@rows + rows.bytes)
  @sums = @sums.then(rows.sums)
  var rest = rows.bytes[..]
  while not rest.is_empty() {
    if @left_in_block == 0 { write(@start_block()) }
    part = rest.first_items(@left_in_block)
    rest = rest[part.size..]

    @block_crc = crc.crc32(@block_crc, part)
    @left_in_block -= part.size
    @left_in_picture -= part.size
    write(part)
    if @left_in_block == 0 { write(@block_crc.be_bytes()) }
  }
}

// Returns the end of the file, once all the rows have been added.
pub fn Encoder.finish(self) -> List<u8> {
  require @left_in_picture == 0

  var file = List<u8>()
  add_chunk(edit file, "IDAT", @sums.checksum().be_bytes())
  add_chunk(edit file, "IEND", [])
  file
}
