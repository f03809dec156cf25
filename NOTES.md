# Notes

## Open questions
There are none.

## Rules that must always hold
They hold with shapes and a caption too. The code's comments cite them by number.

1. Each patch of my picture gets exactly the pair that trying every pair would pick, ties included.
2. If I follow the instructions with the built-in letter shapes, I get the preview, pixel for pixel.
3. I'm never asked to press a key that my machine doesn't have, or one that I said is missing or
   broken, wherever on the command line I said it. The space bar is the one exception. An accented
   key is never taken for the plain one, and a caption that needs a missing or broken key is
   refused.
4. The portrait and its caption fit on the paper that I said I have.
5. The program never writes to my picture, within the limit that README.md gives for printed text.
   A preview never replaces a file of mine that has something in it and isn't a PNG, however the
   picture reaches the program, and whatever happens to the links that led to that file.
6. Giving my keys in several lists gives the same instructions and preview as giving them in one.
7. A portrait comes from one whole picture. One that's cut short or malformed is refused, even if
   the damage is outside my shapes. One whose size or times change while it's read never gives a
   mixed portrait.
8. Nothing outside my shapes affects the portrait. Two pictures that differ only in pixels that
   aren't kept give the same instructions and preview, and a single box gives just what a file
   holding only its pixels gives.
9. The caption reads just as I wrote it, apart from spaces at its ends. Above its two lines, the
   portrait is just what I'd get with no caption and two fewer `--lines`.
10. No work is begun on a portrait of more than 1,000,000 characters.

## Other rules

### Keys
- Every machine has a space bar, listed or not, and can return its carriage without feeding the
  paper. If no other key is left, the run is refused.
- An empty list adds nothing and undoes nothing, so `--keys ''` alone leaves just the space bar.
- A tab, a line break or any other kind of space in a list is ignored, with no warning.
- A key with no shape is named in one warning, however often it's listed. The warning spells it in
  Unicode's NFC, so both spellings of é are one key.

### Pictures
- Both forms of PGM are read (P2 and P5), at up to 16 bits. A file with several pictures is refused.
- `P2` or `P5` has to be followed by white space or a comment, or the file isn't a PGM picture.
- A binary picture's last pixel may be followed by one line break, LF or CR LF, and nothing else. A
  plain picture may end in spaces and comments.
- A P2 file needs a space or a line break after its last number, if that could have had another
  digit. Without one, it can't be told from a file that's cut short.
- A picture that changes while it's being read is read again even if its date is put back. One that
  keeps changing, or that's moved or removed before it has been read, is refused.

### Shapes
- A shape's numbers may have a `+` or leading zeros, as other options' may. White space is any that
  Unicode calls so, and is allowed only between and around an outline's points.
- An outline may repeat a point, or have no area. It still keeps the pixels whose centers are on it.

### The portrait
- It keeps the picture's shape to the nearest character, and a small picture is enlarged.
- The paper's size is limited only by what a PNG can hold.
- The picture's shades are stretched from bare paper to the darkest ink, leaving out its darkest and
  lightest hundredths. A picture that's nearly all one shade isn't stretched, and nor is one where
  no scaled pixel's center falls on a kept pixel. A scaled pixel near a shape's edge counts with the
  white that scaling has blended into it.
- Where two strikes overlap, the second darkens its share of what the first left bare. A key may be
  struck twice in one place, which makes it darker.
- In a tie, it's the blurred ink that says which pair is lighter. Equally dark pairs go in the ASCII
  order of their keys, and each pair's later key is compared first.
- Either key of a pair may go in the first pass, whichever makes longer runs. Spaces at the end of a
  pass are left out.

### Captions
- Only plain spaces are dropped from a caption's ends. A tab, a line break or any other kind of
  space is refused there too. So is a character that only looks like a key, such as the Kelvin sign.
- Only the last `--caption` is checked. If it's empty or all spaces, `--lines` may be 1 or 2.

### The preview
- A save stays with the file that the preview's name led to when it began, even if a link is then
  removed or changed. The run is also refused if the name has come to lead to a file that a preview
  mustn't replace.
- An empty file is known by its size, so a preview may replace it even if it can't be read.

### Which refusal is given
- A run whose instructions are going to its picture is refused before anything else is checked.
- A caption's characters and `--lines` are checked before the picture is read. Then the picture has
  to be sound, the shapes have to keep some of it, the portrait mustn't be too large, and the
  caption has to fit its width, in that order.
- If the preview would replace the picture, or the file that the instructions are going to, the
  message says which it is, and not that it isn't a PNG.
