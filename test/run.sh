#!/bin/sh
# Tests the output and exit codes of the built program, $PROGRAM. It runs in an empty folder.
set -eu

# Runs a command, saves what it prints in the files out and err, and checks its exit code.
expect_exit() {
  expected_code=$1
  shift
  code=0
  "$@" > out 2> err || code=$?
  if [ "$code" != "$expected_code" ]; then
    echo "$*: expected exit code $expected_code, but got $code: $(cat err)"
    exit 1
  fi
}

expect_text() {
  grep -qF -- "$2" "$1" || { echo "expected '$2' in $1, but got: $(cat "$1")"; exit 1; }
}

# Compares the instructions in out, after their heading, with standard input.
expect_lines() {
  sed -n '/^Line 1$/,$p' out > lines
  diff - lines
}

expect_exit 0 "$PROGRAM" --sample
expect_text out '80 columns wide and 62 lines tall'
test -s preview.png

# Keys that are given in parts make the same portrait as they do in one list.
"$PROGRAM" --sample --without IK --preview whole.png > whole
expect_exit 0 "$PROGRAM" --sample --without I --without K
cmp whole out
cmp whole.png preview.png

"$PROGRAM" --sample --keys M. --preview whole.png > whole
expect_exit 0 "$PROGRAM" --sample --keys M --keys .
cmp whole out
cmp whole.png preview.png

# A link is another name for the picture, and mustn't get it overwritten.
printf 'P2 1 1 1 0' > pet.pgm
ln -s pet.pgm link.png
expect_exit 2 "$PROGRAM" pet.pgm --preview link.png
expect_text err 'would overwrite the picture'
expect_text pet.pgm 'P2 1 1 1 0'

# Nor must a pipe, which hides the picture's name.
printf 'P2 6 4 9\n9 2 9 9 2 9\n7 0 4 4 0 7\n8 5 1 1 5 8\n9 8 3 3 8 9\n' | tee pet.pgm > spare.pgm
cat pet.pgm | expect_exit 2 "$PROGRAM" /dev/stdin --columns 8 -p pet.pgm
expect_text err "isn't a PNG"
cmp pet.pgm spare.pgm

# That picture still gives its portrait, by its name or through a pipe.
expect_exit 0 "$PROGRAM" pet.pgm --columns 8
expect_lines << 'END'
Line 1
  pass 1  col   1:  .  j  _  2×,  _  L  .
  pass 2  col   1:  ␣  j  F  2×,  3  L

Line 2
  pass 1  col   1:  .  3  T  2×_  E  F  .
  pass 2  col   1:  2×'  L  Q  #  /  ␣  '

Line 3
  pass 1  col   1:  ␣  '  ?  2×j  C  '
  pass 2  col   1:  ␣  '  .  2×T  ␣  '
END

cat pet.pgm | expect_exit 0 "$PROGRAM" /dev/stdin --columns 5
expect_lines << 'END'
Line 1
  pass 1  col   1:  ;  p  _  j  ;
  pass 2  col   1:  ␣  L  ;  g

Line 2
  pass 1  col   1:  '  ?  y  F  '
  pass 2  col   1:  ␣  ?  T
END

# The instructions go to the file out, so the preview can't.
expect_exit 2 "$PROGRAM" pet.pgm --preview out
expect_text err 'would overwrite the instructions'

printf 'P5 2 1 255\nAz#ABCDEFG' | expect_exit 2 "$PROGRAM" /dev/stdin
expect_text err 'goes on after its last pixel'
printf 'P5 1 1 65535\nAz\n\n' | expect_exit 2 "$PROGRAM" /dev/stdin
expect_text err 'goes on after its last pixel'

expect_exit 2 "$PROGRAM" missing
expect_text err 'no such file or folder'

expect_exit 0 "$PROGRAM" --help
expect_text out usage
