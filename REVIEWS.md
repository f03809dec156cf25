# Reviews

## 2027-01-07, at 2fedecd

### Bug
**Some accented letters in a list of keys are taken for the plain letter.** It happens where Unicode
has no single character for the letter and its accent, as with Guaraní's g̃, so few will meet it.

    tmp/main --sample --keys $'Mog\xcc\x83'                 # M, o and g̃
    tmp/main --sample --without $'g\xcc\x83' --caption dog

- Right: NOTES.md says that an accented letter is one key, even if it's spelled with a combining
  mark, and SPEC.md allows only keys that the owner listed. So the first should name g̃ in a warning
  and use just M and o, as it does with ñ in either spelling. The second should type the caption.
- Seen: the first exits with 0, warns only about a bare tilde, and calls for `g`, as in
  `16×␣  g  3×M  g  o`. The second exits with 2, and says that the g key is missing or broken. With
  no caption, it gives just what `--without g` does.

### For the owner to decide
These are known or look deliberate, and each was seen.
- Any PNG is taken for an old preview, so `-p photo.png` replaces a real photo without a word.
- A picture that's rewritten through a memory map during a run can give a portrait that's neither
  the old one's nor the new one's, with exit 0. That happened in 2 runs of 100.
- With `-p /dev/stdout` into a pipe, the PNG and the instructions both go down it, with exit 0. Into
  a file, that run is refused.
- `--caption 'Rex <3'` is refused with the usual keys. That's NOTES.md's open question.

### Tried, with nothing wrong
- 2,000 drawn runs against a separate model in Python, of shapes, fitting, scaling, contrast, an
  exhaustive search, captions and the saved PNG. They had up to six keys, pictures from 1 to 9,000
  pixels on a side, both forms of PGM, 16 bits and pipes. All 1,482 portraits and 518 refusals
  agreed.
- Captions that look like options or instructions, or aren't UTF-8, and odd or repeated options.
- Four small pictures cut short at every byte, the same picture twice, and the program's own outputs
  as its picture.
- A picture that's overwritten, truncated or renamed over during a run, in 550 runs.
- Previews through links, /dev/fd, a named pipe and a full device, and eight runs saving to one.
- 108 megapixels, 20 million pixels in one row or column, 20,000 ovals, an outline of 12,000 points,
  2,000 by 902 characters, and a caption of 120,000. None took over 2.4 s.

### What's proved
- The claim about keys reads a list just as the code does, so it holds in spite of the bug above.
- No claim of `run` or `fill` says that the pairs that are printed are the ones that the search
  picked. In a scratch copy, `fill` got its bands from a new function that made every pair blank,
  and its claim about the palette was pointed at that function. `stet prove` still passed.
