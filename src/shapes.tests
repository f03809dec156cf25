expect Rectangle.read("1,-2,3,4") == Rectangle { left: 1, top: -2, width: 3, height: 4 }
expect Rectangle.read("+1,-0,03,4") == Rectangle { left: 1, top: 0, width: 3, height: 4 }
expect Rectangle.read("-1000000,1000000,1000000,1") is not none

test "every shape can be written" (rectangle: Rectangle, outline: Outline) {
  expect Rectangle.read("{rectangle}") == rectangle
  expect Outline.read("{outline}") == outline
}

test "a rectangle is just four whole numbers, each in its range" {
  for text in ["", "1,2,3", "1,2,3,4,", "1,2,3,4,5", "1,,3,4", "1 2 3 4", "1, 2,3,4", "1,2,3,4\n"] {
    expect Rectangle.read(text) is none
  }

  var numbers: List<Text> = ["1", "2", "3", "4"]
  numbers[each(0..4)] =
    each("1000001", "-1000001", "18446744073709551617", "1.0", "1e1", "0x1", "1_0", "-", "--1", "١")
  expect Rectangle.read(numbers.join(",")) is none
  expect Rectangle.read(each("1,2,0,4", "1,2,3,0", "1,2,-3,4", "1,2,3,-4")) is none
}

test "any white space may separate or surround an outline's points" {
  gap = each(" ", "  ", "\t", "\n", "\r\n", "\u{b}", "\u{c}", "\u{85}", "\u{a0}", "\u{2028}")
  points = [Point { x: -1, y: 2 }, Point { x: 3, y: 4 }, Point { x: 5, y: -6 }]
  expect Outline.read("{gap}-1,2{gap}3,4{gap}5,-6{gap}") == Outline { points }
}

test "an outline is three or more points, and nothing else" {
  for text in ["", " ", "0,0", "0,0 9,9", "0,0,9,9,0,9", "0,0;9,9;0,9", "0,0, 9,9, 0,9"] {
    expect Outline.read(text) is none
  }

  for point in ["1", "1,", ",1", "1, 2", "1 ,2", "1,2,3", "1.5,2", "1000001,0", "0,-1000001", "…"] {
    expect Outline.read("0,0 9,9 0,9 {point}") is none
  }
}
