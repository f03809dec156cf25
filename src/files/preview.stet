// Saves the preview, to a file or to a device.
import file_details
import io
import system { FsError }
import ../failure { Failure }
import ../options { Options }
import ../palette { Palette }
import ../plan { Plan, Sink, is_finished }
import ./draft { Draft }
import ./location { Place }
import ./overwrite

// Whether it's a name such as /dev/null or /dev/fd/3, which `io.save` writes to and doesn't
// replace.
fn is_device(path: Path) -> Bool {
  text = path.display()
  names = text.split('/').filter(name => name is not ("" | "."))
  text.starts_with("/") and names is ["dev", below, ..] and below != "shm" and not names.has("..")
}

// A device can only be given the whole preview at once, so its pieces are gathered here.
type Gathered { bytes: List<u8> = [] }

Gathered is Sink {
  fn add(edit self, bytes: [u8]) { @bytes.extend(bytes) }
}

// Fills the plan's sheet, saves it as the preview, and returns the instructions.
pub fn save<E: Copy>(
  plan: Plan,
  options: Options,
  palette: Palette,
  read_part: concurrent fn(Size, Size) -> List<u8> fails E,
) -> List<Text> {
  proved require plan.suits(options, palette.keys)
  claim if succeeds { is_finished(result, options, palette.keys) }

  {
    overwrite.check(:path(options.preview_path()), options)
    path = file_details.resolve_link(options.preview_path())
    if is_device(path) {
      (gathered, texts) = plan.fill(Gathered {}, proof_only(options), palette, read_part)
      overwrite.check(:path(path), options)
      io.save(path, gathered.bytes)
      return texts
    }

    draft = Draft.begin(Place.open(path))
    {
      var (writer, texts) = plan.fill(draft.writer(), proof_only(options), palette, read_part)
      writer.flush()
      draft.publish(options)
      texts
    } catch e {
      draft.discard()
      fail e
    }
  } catch io.Error { reason, .. } | FsError(reason) {
    fail Failure.write_failed("can't save the preview: {io.error(options.preview_path(), reason)}")
  }
}
