// Reads the picture's file, whole or a few rows at a time. Either way, a file that changes
// meanwhile never gives a mix of two pictures (rule 7).
import file_details
import io
import system
import ../failure { Failure }
import ../pgm
import ../picture { Picture }

// Differs once a file has been rewritten. A program can put `modified` back, but not `changed`.
type Version { size: Int, modified: system.FileTime, changed: system.FileTime }

fn Version.of(file: io.File) -> Version {
  now = file_details.metadata_of(file)
  Version { size: now.size, modified: now.modified, changed: now.changed }
}

// After this many, the picture is taken to keep changing.
const most_reads = 8

// Stops early if it can't be a PGM picture, since it may have no end.
fn read_bytes(file: io.File, expected_size: Int) -> List<u8> {
  var bytes = List<u8>()
  while file.read_more(bytes.size, edit bytes) and pgm.could_start(bytes) {
    if bytes.size < expected_size { bytes.reserve(expected_size - bytes.size) }
  }

  bytes
}

// Unlike `io.read`, this doesn't take a file that has grown to have been appended to.
fn read_unchanged(path: Path) -> List<u8> {
  claim before io.open(opened) { opened == path }

  for attempt in 1..=most_reads {
    file = io.open(path)
    version = Version.of(file)
    bytes = read_bytes(file, version.size)

    // A pipe's times change as it's written.
    if file.stat().kind is not :file or Version.of(file) == version { return bytes }

    // That it's no picture says more than that it keeps changing.
    if attempt == most_reads and not pgm.could_start(bytes) { return bytes }
  }

  fail io.error(path, :changed)
}

pub fn read_whole(path: Path) -> Picture {
  bytes = read_unchanged(path) catch e { fail Failure.bad_input("{e}") }
  pgm.decode(bytes) catch problem {
    fail Failure.bad_input("can't read the picture: {problem.message}")
  }
}

// A picture that's read a few rows at a time, as they're needed.
pub type RawFile { file: io.File, version: Version, pub readonly raw: pgm.Raw }

// The picture can't be read in parts after all. Reading it whole will either work or say why not.
pub type ReadWhole {}

// A header that's longer than this has a long comment, and its picture is read whole.
const header_room = 4096

pub fn RawFile.open(path: Path) -> RawFile {
  claim before io.open(opened) { opened == path }

  {
    // A pipe can only be opened once, so look first.
    if io.stat(path)?.kind is not some(:file) { fail ReadWhole {} }

    file = io.open(path)
    version = Version.of(file)
    first_bytes = file.read_exact(0, min(version.size, header_room)) else fail ReadWhole {}
    raw = pgm.as_raw(first_bytes, version.size) else fail ReadWhole {}
    RawFile { file, version, raw }
  } catch _ {
    fail ReadWhole {}
  }
}

// Like `Picture.part`. It fails if the file has changed, so that no portrait mixes two pictures.
pub fn RawFile.part(self, from: Size, to: Size) -> List<u8> {
  {
    size = min(to, @raw.width * @raw.height) - from
    var pixels = @file.read_exact(@raw.start + from, size) else fail ReadWhole {}
    if Version.of(@file) != @version { fail ReadWhole {} }
    pixels.grow_to(to - from, 0)
    pixels
  } catch _ {
    fail ReadWhole {}
  }
}
