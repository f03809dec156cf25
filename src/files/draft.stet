// A hidden file, which takes the preview's place once all of it has been written.
import io
import system { Disk, FsError }
import ../options { Options }
import ../plan { Sink }
import ./location { Place }
import ./overwrite

pub type Draft { place: Place, file: system.OpenFile }

pub fn Draft.begin(take place: Place) -> Draft {
  claim if succeeds {
    any Disk.draft(folder, name, _, _) returned :ok(file) {
      identical(file, result.file)
        and identical(folder, result.place.folder)
        and name == result.place.name
    }
  }

  match take Disk.draft(place.folder, place.name, :writable, none) {
    :ok(file) => Draft { place, file }
    :failed(reason) => fail reason
  }
}

fn sync(file: system.OpenFile) {
  if Disk.sync(file, whole: true) is :failed(reason) { fail reason }
}

// Puts it in its place in one step, if it's safe to.
pub fn Draft.publish(self, options: Options) {
  // Rule 5: once the preview is on the disk, the checks are made of the very name that it's
  // to take, in the very folder that it's in.
  claim before Disk.publish(file, _, _) {
    identical(file, @file)
      and sync returned _
      and after sync(_) returned _ { overwrite.has_passed(:place(@place), options) }
  }

  // Files and links may have come or gone since the first check. Waiting for the disk is much of a
  // run, so get that over with before looking again.
  sync(@file)

  // The preview's name may lead elsewhere by now, so it's no matter if that can't be read.
  overwrite.check(:path(options.preview_path()), options) catch io.Error(_) {}
  overwrite.check(:place(@place), options)
  match Disk.publish(@file, even_if_canceled: false, stays_open: true) {
    :done => {}
    :failed(reason) => fail reason
    else => fail FsError.busy
  }

  // Where a folder can't be synced, most disks make a name durable along with its file.
  sync(@place.folder) catch :unsupported | :invalid { sync(@file) }
}

// It's left alone if it's been published.
pub fn Draft.discard(self) {
  _ = Disk.unlink(@file)
  _ = Disk.close(@file)
}

// Writes a draft from its start. Unlike the Draft, it can be passed from core to core.
pub type Writer { file: system.FileId, written: Size = 0, unwritten: List<u8> = [] }

// A draft is written in pieces of just this size, since a disk takes whole pages a third faster.
const piece_size = 64 * 1024

pub fn Draft.writer(self) -> Writer { Writer { file: @file.id() } }

pub fn Writer.flush(edit self) {
  @file.write_at(@written, @unwritten)
  @written += @unwritten.size
  @unwritten.clear()
}

pub Writer is Sink {
  fn add(edit self, bytes: [u8]) {
    var rest = bytes
    while not rest.is_empty() {
      part = rest.first_items(piece_size - @unwritten.size)
      rest = rest[part.size..]
      @unwritten.extend(part)
      if @unwritten.size == piece_size { @flush() }
    }
  }
}
