fn usable(listed: Str, broken: Str = "") -> Text {
  usable_keys(listed, broken).map(key => "{Char(key)}").join("")
}

expect usable("xo.x") == " .ox"
expect usable("") == " "
expect usable("abc", broken: "b z") == " ac"
expect usable("a½¢\n~") == " a~"
expect usable(usual_keys).size == 84

expect shapeless_keys("a½ ¢\n") == ["½", "¢"]
expect shapeless_keys(usual_keys).is_empty()

test "every kind of mark joins the key before it, unless there's a space or nothing there" {
  marks = unicode.category_ranges("M") else panic("it's a category")
  for range in marks.chunks(2) {
    for code in range[0]..=range[1] {
      mark = Char.of(u32(code)) else panic("it's a character")
      list = "{mark}{mark}ab{mark}c {mark}d{mark}{mark}\t{mark}"
      expect plain_keys(list) == "ac"
      expect shapeless_keys(list)
        == ["{mark}{mark}", "b{mark}", "{mark}", "d{mark}{mark}", "{mark}"]
    }
  }
}
