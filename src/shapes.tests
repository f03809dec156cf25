import ./drawn { SmallShape }
import ./plain

expect Rectangle.read("1,-2,3,4") == Rectangle { left: 1, top: -2, width: 3, height: 4 }
expect Rectangle.read("+1,-0,03,4") == Rectangle { left: 1, top: 0, width: 3, height: 4 }
expect Rectangle.read("-1000000,1000000,1000000,1") is not none

test "every shape can be written" (rectangle: Rectangle, outline: Outline) {
  expect Rectangle.read("{rectangle}") == rectangle
  expect Outline.read("{outline}") == outline
}

test "a rectangle is just four whole numbers, each in its range" {
  for text in ["", "1,2,3", "1,2,3,4,", "1,2,3,4,5", "1,,3,4", "1 2 3 4", "1, 2,3,4", "1,2,3,4\n"] {
    expect Rectangle.read(text) is none
  }

  var numbers: List<Text> = ["1", "2", "3", "4"]
  numbers[each(0..4)] =
    each("1000001", "-1000001", "18446744073709551617", "1.0", "1e1", "0x1", "1_0", "-", "--1", "١")
  expect Rectangle.read(numbers.join(",")) is none
  expect Rectangle.read(each("1,2,0,4", "1,2,3,0", "1,2,-3,4", "1,2,3,-4")) is none
}

test "any white space may separate or surround an outline's points" {
  gap = each(" ", "  ", "\t", "\n", "\r\n", "\u{b}", "\u{c}", "\u{85}", "\u{a0}", "\u{2028}")
  points = [Point { x: -1, y: 2 }, Point { x: 3, y: 4 }, Point { x: 5, y: -6 }]
  expect Outline.read("{gap}-1,2{gap}3,4{gap}5,-6{gap}") == Outline { points }
}

test "an outline is three or more points, and nothing else" {
  for text in ["", " ", "0,0", "0,0 9,9", "0,0,9,9,0,9", "0,0;9,9;0,9", "0,0, 9,9, 0,9"] {
    expect Outline.read(text) is none
  }

  for point in ["1", "1,", ",1", "1, 2", "1 ,2", "1,2,3", "1.5,2", "1000001,0", "0,-1000001", "…"] {
    expect Outline.read("0,0 9,9 0,9 {point}") is none
  }
}

fn is_in_runs(shape: Shape, x: Int, y: Int) -> Bool {
  shape.runs(y).any(run => run.from <= x < run.to)
}

fn drawing(shape: Shape, width: Int, height: Int) -> Text {
  List
    .filled_by(height, y => {
      List.filled_by(width, x => if is_in_runs(shape, x, y) { "#" } else { "." }).join("")
    })
    .join(" ")
}

fn outline_of(text: Str) -> Shape { :outline(Outline.read(text) else panic("a bad outline")) }

test "a box fills its rectangle, and an oval leaves out the corners" {
  frame = Rectangle { left: 1, top: 0, width: 5, height: 4 }
  expect drawing(:box(frame), 7, 5) == ".#####. .#####. .#####. .#####. ......."
  expect drawing(:oval(frame), 7, 5) == "..###.. .#####. .#####. ..###.. ......."
}

test "a center that's on an edge is kept, whichever side is the inside" {
  expect drawing(outline_of("0,0 3,3 0,3"), 3, 3) == "#.. ##. ###"
  expect drawing(outline_of("0,0 3,3 3,0"), 3, 3) == "### .## ..#"
}

test "an outline with no inside keeps just its edge" {
  text = each("0,0 3,3 1,1", "0,0 0,0 3,3", "0,0 3,3 0,3 0,0 3,3 0,3")
  expect drawing(outline_of(text), 3, 3) == "#.. .#. ..#"
  expect drawing(outline_of("1,1 1,1 1,1"), 2, 2) == ".. .."
}

test "a shape's runs have just the pixels that the plain version keeps" (small: SmallShape) {
  shape = small.shape()
  for y in -4..18 {
    for x in -4..18 { expect is_in_runs(shape, x, y) == plain.keeps(shape, x, y) }
    if y >= shape.bottom() { expect shape.runs(y).is_empty() }
  }
}

fn expect_exact_ends(shape: Shape, y: Int) {
  for run in shape.runs(y) {
    for x in [run.from - 1, run.from, run.to - 1, run.to] {
      expect is_in_runs(shape, x, y) == plain.keeps(shape, x, y)
    }
  }
}

test "they end at just the right pixels in a shape of any size" (shape: Shape, up: Length) {
  expect_exact_ends(shape, shape.bottom() - up)
}

test "and in the largest" {
  shape = each(
    Shape.oval(Rectangle { left: -1_000_000, top: 0, width: 1_000_000, height: 1_000_000 }),
    Shape.oval(Rectangle { left: 1_000_000, top: 1_000_000, width: 999_999, height: 1_000_000 }),
    outline_of("-1000000,-1000000 1000000,999999 -999999,1000000"),
  )

  for up in 1..=1_000_000 by 999 { expect_exact_ends(shape, shape.bottom() - up) }
}
