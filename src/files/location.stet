// The two ways to point at a file, so that one check can be made of either.
import io
import system { Disk, FsError }
import unix { FileInfo }

// A name in a folder that's held open, so that no change to a link can make it mean another file.
// It isn't an `io.Folder`, since that has to be one that can be listed.
pub type Place { pub readonly folder: system.OpenFile, pub readonly name: List<u8> }

pub fn Place.open(path: Path) -> Place {
  name = path.name() else fail FsError.invalid
  if path.display().ends_with("/") { fail FsError.invalid }

  match take Disk.open_to_change(:path(path)) {
    :ok(folder) => Place { folder, name: name.bytes }
    :failed(reason) => fail reason
  }
}

pub type Location =
  | path(Path)         // whatever this leads to now, through any links
  | place(read Place)  // what a save here replaces, whether or not a path still leads there

// Returns none if nothing is there.
pub fn Location.stat(self) -> io.Stat? {
  match self {
    :path(path) => io.stat(path)
    :place(place) => match FileInfo.stat(place.folder.entry(place.name), false) {
      :ok(unix.Metadata { kind, size, modified, device, inode, .. }) => io.Stat {
        kind,
        size,
        modified,
        device,
        inode,
      }
      :failed(:missing) => none
      :failed(reason) => fail reason
    }
  }
}

// Opens the file to read it. Returns none if nothing is there.
pub fn Location.open(self) -> io.File? {
  match self {
    :path(path) => io.open(path) catch io.Error { reason: :missing, .. } { return none }
    :place(place) => match take Disk.open(place.folder.entry(place.name), :read, :private) {
      :ok(file) => io.File.of(file, "the old preview")
      :failed(:missing) => none
      :failed(reason) => fail reason
    }
  }
}

// Whether the file that's here is the one that `other` leads to.
pub fn Location.holds(self, other: Path) -> Bool {
  claim if succeeds and self is :path(path) {
    last io.is_same_file(other, path) returned answer and answer == result
  }

  match self {
    :path(path) => io.is_same_file(other, path)
    :place(_) =>
      @stat() is some(here) and io.stat(other) is some(there) and here.is_same_file(there)
  }
}
