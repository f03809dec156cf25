import system { FakeDisk }

test "a draft that's been published isn't lost by discarding it"
    with Fs, Disk, FileInfo, FileControl = FakeDisk.new() {
  draft = Draft.begin(Place.open("preview.png"))
  draft.file.write_at(0, "the preview")
  expect Disk.publish(draft.file, even_if_canceled: false, stays_open: true) is :done
  draft.discard()
  expect io.read("preview.png") == "the preview".bytes
}
