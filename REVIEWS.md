# Reviews

## 2027-01-07, at 2fedecd

### Bug
**Some accented letters in a list of keys are taken for the plain letter.** It happens where Unicode
has no single character for the letter and its accent, as with Guaraní's g̃, so few will meet it.

    tmp/main --sample --keys $'Mog\xcc\x83'                 # M, o and g̃
    tmp/main --sample --without $'g\xcc\x83' --caption dog

- Right: NOTES.md says that an accented letter is one key, even if it's spelled with a combining
  mark, and SPEC.md allows only keys that the owner listed. So the first should name g̃ in a warning
  and use just M and o, as it does with ñ in either spelling. The second should type the caption.
- Seen: the first exits with 0, warns only about a bare tilde, and calls for `g`, as in
  `16×␣  g  3×M  g  o`. The second exits with 2, and says that the g key is missing or broken. With
  no caption, it gives just what `--without g` does.

### For the owner to decide
These are known or look deliberate, and each was seen.
- Any PNG is taken for an old preview, so `-p photo.png` replaces a real photo without a word.
- A picture that's rewritten through a memory map during a run can give a portrait that's neither
  the old one's nor the new one's, with exit 0. That happened in 2 runs of 100.
- With `-p /dev/stdout` into a pipe, the PNG and the instructions both go down it, with exit 0. Into
  a file, that run is refused.
- `--caption 'Rex <3'` is refused with the usual keys. That's NOTES.md's open question.

### Tried, with nothing wrong
- 2,000 drawn runs against a separate model in Python, of shapes, fitting, scaling, contrast, an
  exhaustive search, captions and the saved PNG. They had up to six keys, pictures from 1 to 9,000
  pixels on a side, both forms of PGM, 16 bits and pipes. All 1,482 portraits and 518 refusals
  agreed.
- Captions that look like options or instructions, or aren't UTF-8, and odd or repeated options.
- Four small pictures cut short at every byte, the same picture twice, and the program's own outputs
  as its picture.
- A picture that's overwritten, truncated or renamed over during a run, in 550 runs.
- Previews through links, /dev/fd, a named pipe and a full device, and eight runs saving to one.
- 108 megapixels, 20 million pixels in one row or column, 20,000 ovals, an outline of 12,000 points,
  2,000 by 902 characters, and a caption of 120,000. None took over 2.4 s.

### What's proved
- The claim about keys reads a list just as the code does, so it holds in spite of the bug above.
- No claim of `run` or `fill` says that the pairs that are printed are the ones that the search
  picked. In a scratch copy, `fill` got its bands from a new function that made every pair blank,
  and its claim about the palette was pointed at that function. `stet prove` still passed.

## 2027-01-07, a second review, at 725b53b

### Bug
**A picture that's replaced by a longer file while it's being read can give a mix of the two, with
exit 0, or be called malformed.** It was seen with P2, with 16 bits, and with 8 bits and a line
break at the end, but not with 8 bits alone. Here strace only holds up one read, as a slow disk
might:

    plain() { echo P2 2000 1500 255; yes $1 | head -1500000; yes $2 | head -1500000; }
    plain 100 0 > pet.pgm; plain 255 100 > new.pgm
    (sleep 0.5; cp new.pgm pet.pgm) &
    strace -o /dev/null -e inject=preadv2:delay_enter=1s:when=6 tmp/main pet.pgm

- Right: lines 1 to 18 are blank, as they are for either picture alone. NOTES.md says that a picture
  that's rewritten while it's being read is read again from the start, and that this is seen by the
  file's size and times. Both changed here. With the two pictures swapped, the answer is right.
- Seen: exit 0, no warning, and a black bar that neither picture has, every time. Lines 1 to 3 are
  `80×H` and `80×@`. With no strace, and new.pgm's bytes written over pet.pgm in place in the run's
  first 4 ms, 114 runs of 300 had a dark top too. With no strace and `cp`, none of 1,100 did.
- Also seen: if the same `cp` puts a good 16-bit picture of 2000 by 1600 over one of 2000 by 1500,
  the run exits with 2 and says that it "goes on after its last pixel". It should type the new one.

The first review's bug, with keys such as g̃, hasn't been fixed, since no code has changed.

### For the owner to decide
These are known or look deliberate, and each was seen.
- A 16-bit picture that's overwritten in place by one long write, of the same size and started at
  about the same time as the run, can give a mixed portrait too. That happened in 5 runs of 200.
- The gap that README.md gives for links does lose data. During a poster's save to a link, I put a
  note in the file that it led to, and removed the link. The note was replaced, with exit 0.
- A small, dark pet loses contrast in an oval, since the white that's blended into its edge is
  counted. At 100 by 130, with shades from 10 to 60, none of its middle was left bare, where 55
  patches were with no oval. From 200 by 260 up, the oval made no difference.
- The largest `--columns` and `--lines` that `--help` gives, used together, take all the memory
  until the system kills the run, with no message. So does /dev/zero as the picture. Take care:
  `STET_MEMORY` stops neither. Either option alone is fine.
- Ctrl-C during a poster's save leaves a hidden file beside the preview, of 200 MB in my run, until
  the next save to that name. The old preview is safe.
- `pet.pgm >> pet.pgm` adds the instructions to the picture's own file, with exit 0.

### Tried, with nothing wrong
- 600 drawn runs with 7 to 95 keys, against a separate exhaustive search and typist: 1.9 million
  patches, and every preview's pixels. They had flat, striped and noisy pictures, typed pages as
  pictures, gammas from 5e-324 to 1e300, and 1 to 16 cores. 100 ran under valgrind, which has no
  AVX-512.
- 3,000 command lines, shuffled and spelled in every way, with file names and values that look like
  options, and names that aren't UTF-8. Each gave what its plain spelling does.
- 43 odd names for the preview, with `..`, a slash at the end, chains and loops of links, and 255
  bytes. None replaced the picture or a note.
- Closed, full and non-blocking streams, pipes that stall for 35 s, a terminal, a picture that's
  open but removed, and low limits on file size, open files and stack.
- Keys that aren't UTF-8, single keys with little ink, headers whose sizes overflow, and a picture
  of 4.4 GB, which took 0.9 s.
