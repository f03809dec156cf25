// The built-in letter shapes: a typewriter face with a shape for every printable ASCII character.
import ./patch { Patch }
import ./pen

// A key is known by the character that it types. The space bar is one too.
pub type Key = u8 where ' ' <= it <= '~'

pub const space: Key = ' '

// Capitals stand from y = 3 to the baseline at 15, and small letters start at 7.
table strokes(key: Key) -> Str {
  ' '  => ""
  '!'  => "6,3 6,10 | 6,14.5"
  '"'  => "4,3 4,7 | 8,3 8,7"
  '#'  => "5,3 3,16 | 9,3 7,16 | 1.5,7 11,7 | 1,12 10.5,12"
  '$'  => "10,6 ~9,4 6,4 ~2,4 ~2,8 6,9 ~10,10 ~10,14 6,14 ~3,14 2,12 | 6,1.5 6,17"
  '%'  => "10,3 2,15 | 3,3 ~1,3 ~1,7 ~5,7 ~5,3 3,3 | 9,11 ~7,11 ~7,15 ~11,15 ~11,11 9,11"
  '&'  => "11,15 4,7 ~2,3 5.5,3 ~9,3 7,7 3,10 ~0,15 5,15 ~9,15 10,9"
  '\'' => "6,3 6,7"
  '('  => "8,2 ~1,10 8,18"
  ')'  => "4,2 ~11,10 4,18"
  '*'  => "6,3 6,11 | 2.5,5 9.5,9 | 9.5,5 2.5,9"
  '+'  => "6,6 6,14 | 2,10 10,10"
  ','  => "6,14.5 | 7,14.5 ~7,17 4.5,18"
  '-'  => "2,10 10,10"
  '.'  => "6,14.5"
  '/'  => "10,2 2,17"
  '0'  => "6,3 ~2.5,3 ~2.5,15 ~9.5,15 ~9.5,3 6,3"
  '1'  => "3,5.5 6,3 6,15 | 3,15 9,15"
  '2'  => "2,6 ~2.5,3 6,3 ~10,3 ~10,8 6,11 2,15 10,15 10,13.5"
  '3'  => "2,4.5 ~4,3 6,3 ~9.5,3 ~9.5,8.5 5,8.5 ~10,8.5 ~10,15 6,15 ~3.5,15 2,13.5"
  '4'  => "11,11 1.5,11 8,3 8,15 | 6,15 10,15"
  '5'  => "9,3 3,3 3,8.5 ~5,7.5 ~10,7.5 ~10,15 6,15 ~3.5,15 2,13.5"
  '6'  => "9,3 ~2,3 2,11 ~2,15 ~10,15 ~10,8 ~3,8 2,11"
  '7'  => "2,5 2,3 10,3 ~6,9 5,15"
  '8'  => "6,8.5 ~2.5,8.5 ~2.5,3 ~9.5,3 ~9.5,8.5 6,8.5 ~2,8.5 ~2,15 ~10,15 ~10,8.5 6,8.5"
  '9'  => "3,15 ~10,15 10,7 ~10,3 ~2,3 ~2,10 ~9,10 10,7"
  ':'  => "6,8 | 6,14.5"
  ';'  => "6,8 | 6,14.5 | 7,14.5 ~7,17 4.5,18"
  '<'  => "10,5 2,10 10,15"
  '='  => "2,8 10,8 | 2,12 10,12"
  '>'  => "2,5 10,10 2,15"
  '?'  => "2.5,5.5 ~3,3 6,3 ~10,3 ~10,7.5 6,9 6,10.5 | 6,14.5"
  '@'  => "8,7 ~4,6 ~4,13 8,11 8,7 8,12 ~11,13 11,8 ~11,3 ~1,3 ~1,16 6,16 9,16"
  'A'  => "2,15 6,3 10,15 | 3.5,11 8.5,11 | 1,15 4,15 | 8,15 11,15 | 4,3 6,3"
  'B'  => "3,3 3,15 | 1,3 6,3 ~10,3 ~10,9 6,9 3,9 | 6,9 ~11,9 ~11,15 6,15 1,15"
  'C'  => "10,3 10,6 ~9,3 6,3 ~1.5,3 ~1.5,15 6,15 ~9,15 10.5,12.5"
  'D'  => "3,3 3,15 | 1,3 5,3 ~10.5,3 ~10.5,15 5,15 1,15"
  'E'  => "3,3 3,15 | 1,3 10,3 10,6 | 1,15 10,15 10,12 | 3,9 7,9 | 7,7.5 7,10.5"
  'F'  => "3,3 3,15 | 1,3 10,3 10,6 | 1,15 6,15 | 3,9 7,9 | 7,7.5 7,10.5"
  'G'  => "10,3 10,6 ~9,3 6,3 ~1.5,3 ~1.5,15 6,15 ~9,15 10,14 10,10 | 7,10 11,10"
  'H'  => "3,3 3,15 | 9,3 9,15 | 3,9 9,9 | 1,3 4.5,3 | 7.5,3 11,3 | 1,15 4.5,15 | 7.5,15 11,15"
  'I'  => "6,3 6,15 | 2,3 10,3 | 2,15 10,15"
  'J'  => "5,3 11,3 | 8,3 8,12 ~8,15 ~2,15 2,11"
  'K'  => "3,3 3,15 | 10,3 3,10 | 5.5,8 10,15 | 1,3 5,3 | 8,3 11,3 | 1,15 5,15 | 8.5,15 11,15"
  'L'  => "3,3 3,15 | 1,3 6,3 | 1,15 10,15 10,11"
  'M'  => "2,15 2,3 6,11 10,3 10,15 | 1,3 2,3 | 10,3 11,3 | 1,15 4,15 | 8,15 11,15"
  'N'  => "3,15 3,3 10,15 10,3 | 1,3 3,3 | 8,3 11,3 | 1,15 5,15"
  'O'  => "6,3 ~1.5,3 ~1.5,15 ~10.5,15 ~10.5,3 6,3"
  'P'  => "3,3 3,15 | 1,3 6,3 ~10.5,3 ~10.5,10 6,10 3,10 | 1,15 7,15"
  'Q'  => "6,3 ~1.5,3 ~1.5,15 ~10.5,15 ~10.5,3 6,3 | 4,13 ~7,11 ~7,18 10.5,17"
  'R'  => "3,3 3,15 | 1,3 6,3 ~10,3 ~10,9 6,9 3,9 | 6,9 10,15 11,15 | 1,15 5,15"
  'S'  => "10,3 10,6 ~9,3 6,3 ~2,3 ~2,8 6,9 ~10,10 ~10,15 6,15 ~3,15 2,12 2,15"
  'T'  => "1,6 1,3 11,3 11,6 | 6,3 6,15 | 3,15 9,15"
  'U'  => "2,3 2,11 ~2,15 ~10,15 10,11 10,3 | 1,3 4,3 | 8,3 11,3"
  'V'  => "2,3 6,15 10,3 | 1,3 4,3 | 8,3 11,3"
  'W'  => "1.5,3 3,15 6,6 9,15 10.5,3 | 1,3 4,3 | 8,3 11,3"
  'X'  => "2,3 10,15 | 10,3 2,15 | 1,3 4,3 | 8,3 11,3 | 1,15 4,15 | 8,15 11,15"
  'Y'  => "2,3 6,10 10,3 | 6,10 6,15 | 1,3 4,3 | 8,3 11,3 | 3,15 9,15"
  'Z'  => "2,6 2,3 10,3 2,15 10,15 10,12"
  '['  => "9,2 5,2 5,18 9,18"
  '\\' => "2,2 10,17"
  ']'  => "3,2 7,2 7,18 3,18"
  '^'  => "2,8 6,3 10,8"
  '_'  => "0,19 12,19"
  '`'  => "4,2 8,5"
  'a'  => "3,7.5 ~5,7 ~9,7 9,10 9,15 11,15 | 9,11 ~2,10 ~2,15 ~7,15 9,13"
  'b'  => "1,3 3,3 3,15 1,15 | 3,10 ~4,7 ~10.5,7 ~10.5,15 ~4,15 3,12"
  'c'  => "10,7 10,9 ~9,7 6,7 ~2,7 ~2,15 6,15 ~9,15 10,14"
  'd'  => "7,3 9,3 9,15 11,15 | 9,10 ~8,7 ~1.5,7 ~1.5,15 ~8,15 9,12"
  'e'  => "2,11 10,11 ~10,7 ~2,7 ~2,15 6,15 ~9,15 10,14"
  'f'  => "10,3.5 ~5,2 5,6 5,15 | 2,7 9,7 | 2,15 9,15"
  'g'  => "11,7 9,7 9,15 ~9,18.5 6,18.5 3,18.5 | 9,10 ~8,7 ~2,7 ~2,14.5 ~8,14.5 9,12"
  'h'  => "1,3 3,3 3,15 | 3,9 ~5,7 ~9,7 9,10 9,15 | 1,15 4.5,15 | 7.5,15 11,15"
  'i'  => "6,3 | 3,7 6,7 6,15 | 2,15 10,15"
  'j'  => "7.5,3 | 3,7 8,7 8,15 ~8,18.5 5,18.5 3,18.5"
  'k'  => "1,3 3,3 3,15 1,15 | 9,7 3,12 | 5.5,10.5 10,15 | 7,7 10,7 | 8,15 11,15"
  'l'  => "3,3 6,3 6,15 | 2,15 10,15"
  'm'  => "1,7 2,7 2,15 | 2,9 ~3,7 ~6,7 6,9 6,15 | 6,9 ~7,7 ~10,7 10,9 10,15 11,15"
  'n'  => "1,7 3,7 3,15 | 3,9 ~5,7 ~9,7 9,10 9,15 | 1,15 4.5,15 | 7.5,15 11,15"
  'o'  => "6,7 ~2,7 ~2,15 ~10,15 ~10,7 6,7"
  'p'  => "1,7 3,7 3,19 | 1,19 6,19 | 3,10 ~4,7 ~10.5,7 ~10.5,15 ~4,15 3,12"
  'q'  => "11,7 9,7 9,19 | 6,19 11,19 | 9,10 ~8,7 ~1.5,7 ~1.5,15 ~8,15 9,12"
  'r'  => "2,7 4,7 4,15 | 4,10 ~7,6 10.5,7.5 | 2,15 8,15"
  's'  => "9.5,8.5 ~9,7 6,7 ~2.5,7 ~2.5,10.5 6,11 ~10,11.5 ~10,15 6,15 ~3,15 2,13.5"
  't'  => "4,3.5 4,12 ~4,15 ~8,15 10,14 | 1.5,7 9,7"
  'u'  => "1,7 3,7 3,12 ~3,15 ~7,15 9,13 | 7,7 9,7 9,15 11,15"
  'v'  => "2,7 6,15 10,7 | 1,7 4,7 | 8,7 11,7"
  'w'  => "1,7 3.5,15 6,9 8.5,15 11,7 | 1,7 3,7 | 9,7 11,7"
  'x'  => "2.5,7 9.5,15 | 9.5,7 2.5,15 | 1.5,7 4,7 | 8,7 10.5,7 | 1,15 4,15 | 8,15 11,15"
  'y'  => "2,7 6,15 | 10,7 5,17 ~4,19 2,19 | 1,7 4,7 | 8,7 11,7"
  'z'  => "2.5,9 2.5,7 9.5,7 2.5,15 10,15 10,13"
  '{'  => "9,2 ~5.5,2 ~6.5,10 3,10 ~6.5,10 ~5.5,18 9,18"
  '|'  => "6,1 6,19"
  '}'  => "3,2 ~6.5,2 ~5.5,10 9,10 ~5.5,10 ~6.5,18 3,18"
  '~'  => "1.5,11 ~3.5,7 6,10 ~8.5,13 10.5,9"
}

const shapes: List<Patch> = List.filled_by(95, at => pen.draw(strokes(Key(space + at))))

pub fn shape(key: Key) -> Patch { shapes[key - space] }
