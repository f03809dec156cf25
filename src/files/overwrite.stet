// The checks that keep the program from writing over the owner's files (rule 5).
import ../failure { Failure }
import ../options { Options, is_picture }
import ../png
import ./location { Location }

pub const stdout_path: Path = "/dev/stdout"
pub const stderr_path: Path = "/dev/stderr"

// Whether a stream goes to a file that's at risk here. A device or a pipe can't be spoiled through
// its path, but a save replaces whatever is in its place.
fn goes_to(stream: Path, at: Location) -> Bool {
  (at is :place(_) or at.stat()?.kind is some(:file)) and at.holds(stream)
}

pub fn goes_to_picture(stream: Path, options: Options) -> Bool {
  options.picture is some(picture) and goes_to(stream, :path(picture.path()))
}

// Whether a save would lose nothing but a PNG. It fails if the file can't be read.
fn may_replace(at: Location) -> Bool {
  // Only a regular file is replaced, and a pipe or a device mustn't be read.
  found = at.stat() else return true
  if found.kind is not :file or found.size == 0 { return true }

  file = at.open() else return true
  file.read_exact(0, png.signature.size) is some(start) and start == png.signature
}

fn would_overwrite(file: Str) -> Failure { :bad_input("the preview would overwrite {file}") }

// Refuses the run if there's anything here that the preview mustn't replace.
pub fn check(at: Location, options: Options) {
  if goes_to(stdout_path, at) { fail would_overwrite("the instructions") }
  if options.picture is some(picture) and at.holds(picture.path()) {
    fail would_overwrite("the picture")
  }

  if not may_replace(at) {
    fail would_overwrite("\"{options.preview_path()}\", which isn't a PNG")
  }
}

// Whether the latest checks found that what's here isn't the picture, and holds nothing but a PNG.
pub spec fn has_passed(at: Location, options: Options) -> Bool {
  last may_replace(checked) returned true
    and identical(checked, at)
    and (options.picture is none
      or (last Location.holds(compared, other) returned false
        and identical(compared, at)
        and is_picture(options, other)))
}
