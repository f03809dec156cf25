import system { FakeDisk }
import unix

const raw = "P5 2 8 255\n!~Aa0z+MMz.q!!~~"
const plain = "P2 2 8 9  0 1  2 3  4 5  6 7  8 9  0 5  9 2  7 0"

with Fs, Disk, FileInfo, FileControl = FakeDisk.new()

test "no part is read of a picture that has changed" {
  io.save("raw.pgm", raw)
  source = RawFile.open("raw.pgm")
  expect source.part(14, 18) == ['~', '~', 0, 0]

  edited = io.open_to_write("raw.pgm")
  edited.resize(each(raw.size - 1, raw.size + 1))
  expect source.part(0, 2) fails ReadWhole {}
}

test "no part is read of a picture that has changed and then had its time put back" {
  io.save("raw.pgm", raw)
  source = RawFile.open("raw.pgm")
  edited = io.open_to_write("raw.pgm")
  modified = edited.stat().modified

  Fs.time += 1_000_000_000
  edited.write_at(raw.size - 1, "!")
  file_details.set_metadata(edited, modified: modified)
  expect source.part(0, 2) fails ReadWhole {}
}

test "a picture that keeps changing is refused" {
  io.save("plain.pgm", plain)
  found = file_details.metadata("plain.pgm", follow: true) else panic("it was just saved")
  for size in 0..2 * most_reads {
    FileInfo.stat_of.answer_next(:ok(unix.Metadata { ..found, size }))
  }

  expect read_unchanged("plain.pgm") fails io.Error { reason: :changed, .. }
  expect read_unchanged("plain.pgm") == plain.bytes
}

// Tests of whole runs use this to write a header that's too long to be read in parts.
pub const long_comment = "#" + "-".repeat(header_room)
