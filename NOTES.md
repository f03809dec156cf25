# Notes

## Open questions
- Should there be a limit on a picture that does begin as a PGM? None is given, so a pipe that
  begins as one and never ends is read until memory runs out.
- Does rule 5 cover a run that has no picture that it knows of? `pet.pgm --help >> pet.pgm`, or a
  mistyped option with `2>> pet.pgm`, still prints there, as does `cat pet.pgm | … >> pet.pgm`.

## Rules that must always hold
1. Each patch of my picture gets exactly the pair that trying every pair would pick, ties included.
2. If I follow the instructions with the built-in letter shapes, I get the preview, pixel for pixel.
3. I'm never asked to press a key that my machine doesn't have, or one that I said is missing or
   broken, wherever on the command line I said it. The space bar is the one exception.
4. The portrait fits on the paper that I said I have.
5. The program never writes to my picture, and a picture that's cut short or malformed is refused.
6. Giving my keys in several lists gives the same instructions and preview as giving them in one.
7. A preview never replaces a file of mine that has something in it and isn't a PNG, however the
   picture reaches the program, and whatever happens to the links that led to that file.
8. Nothing outside my shapes affects the portrait. Two pictures that differ only in pixels that
   aren't kept give the same instructions and preview.
9. A single box gives just what a file holding only its pixels gives.
10. The caption reads just as I wrote it, apart from spaces at its ends.
11. Above a caption's two lines, the portrait is just what I'd get with no caption and two fewer
    `--lines`.
12. A picture whose size or times change while it's read never gives a mixed portrait.
13. No work is begun on a portrait of more than 1,000,000 characters.
14. An accented key is never taken for the plain one.
15. A caption that needs a missing or broken key is refused.

Rules 1 to 7 hold with shapes too, so damage to a picture is refused even if it's outside them.
Rules 2 to 4 cover a caption's lines too.

## Other rules
- Every machine has a space bar, listed or not, and can return its carriage without feeding the
  paper.
- The usual keys, which README.md lists, are assumed only if there's no `--keys` at all. An empty
  list adds nothing and undoes nothing, so `--keys ''` alone leaves just the space bar.
- All that's joined to `-k` is its list, so `-k=Mo` lists three keys, one of them `=`.
- A patch is compared with each pair's ink after blurring. Against sharp letters, a sum of absolute
  differences would give every middle gray a blank.
- A tie goes to the lighter pair, and between equally dark ones, to the first in the ASCII order of
  their keys. It's the blurred ink that's weighed, and each pair's later key is compared first.
- The portrait keeps the picture's shape, to the nearest character, and is as large as the paper
  allows. A small picture is enlarged.
- A pixel is kept if its center is inside or exactly on any `--box`, `--oval` or `--outline`. With
  shapes, the others become white, and the picture is trimmed to the kept ones before it's fitted.
- A shape's numbers may have a `+` or leading zeros, as other options' may. White space is any that
  Unicode calls so, and is allowed only between and around an outline's points.
- An outline may repeat a point, or have no area. It still keeps the pixels whose centers are on it.
- If a picture is malformed and the shapes keep none of it, the message is about the picture.
- Only plain spaces are dropped from a caption's ends. A tab, a line break or any other kind of space
  is refused there too. So is a character that only looks like a key, such as the Kelvin sign.
- Only the last `--caption` is checked. If it's empty or all spaces, there's no caption, and
  `--lines` may be 1 or 2.
- A caption's characters and `--lines` are checked before the picture is read, and its length after.
- The picture's shades are stretched from bare paper to the darkest ink, leaving out its darkest and
  lightest hundredths. A picture that's nearly all one shade isn't stretched. With shapes, only the
  scaled pixels whose centers fall on kept pixels are counted, and if none does, nothing is
  stretched. One near an edge counts with the white that scaling has blended into it.
- Where two strikes overlap, the second darkens its share of what the first left bare. A key may be
  struck twice in one place, which makes it darker.
- Either key of a pair may go in the first pass, whichever makes longer runs. Spaces at the end of a
  pass are left out.
- A listed key with no built-in shape, such as ½, isn't used. It's named in one warning, however
  often it's listed. If no key but the space bar is left, the run is refused.
- A tab, a line break or any other kind of space in a list of keys is ignored, with no warning,
  though marks after it are a key of their own. A warning spells its key in Unicode's NFC, so both
  spellings of é are one key.
- Both forms of PGM are read (P2 and P5), at up to 16 bits. A file with several pictures is refused.
- `P2` or `P5` has to be followed by white space or a comment, or the file isn't a PGM picture.
- A binary picture's last pixel may be followed by one line break, LF or CR LF, and nothing else. A
  plain picture may end in spaces and comments.
- A P2 file needs a space or a line break after its last number, if that could have had another
  digit. Without one, it can't be told from a file that's cut short.
- If the picture's size or times change while it's being read, it's read again from the start, even
  if its date is put back. A picture that keeps changing, or that's moved or removed before it has
  been read, is refused.
- If the preview can't be saved, no instructions are printed.
- A run is refused if its preview is the file that its instructions are going to. For that file, or
  for the picture, the message says which it is, and not that it isn't a PNG.
- A run whose instructions are going to its picture is refused before anything else is checked. If
  its messages are going there, as with `2>> pet.pgm`, they're left out, even that refusal's.
- A save stays with the file that the preview's name led to when it began, even if a link is then
  removed or changed. The run is also refused if the name has come to lead to a file that a preview
  mustn't replace.
- An empty file is known by its size, so a preview may replace it even if it can't be read.
- The paper's size is limited only by what a PNG can hold. The portrait's is checked once the
  picture has been found to be sound, and before a caption's length.
