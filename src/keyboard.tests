fn keys_in(list: Str) -> Keys {
  var keys = Keys {}
  keys.add_list(list.char_list())
  keys
}

// The keys of a machine, for any module's tests.
pub fn machine_with(listed: Str, broken: Str = "") -> List<Key> {
  usable_keys(keys_in(listed).usable, keys_in(broken).usable)
}

expect machine_with("xo.x") == " .ox".bytes
expect machine_with("") == " ".bytes
expect machine_with("abc", broken: "b z") == " ac".bytes
expect machine_with("a½¢\n~") == " a~".bytes
expect usable_keys(usual_keys, []).size == 84

expect keys_in("a½ ¢\n").shapeless == ["½", "¢"]
expect keys_in(usual_characters) == Keys { usable: usual_keys }

test "every kind of mark joins the key before it, unless there's a space or nothing there" {
  marks = unicode.category_ranges("M") else panic("it's a category")
  for range in marks.chunks(2) {
    for code in range[0]..=range[1] {
      mark = Char.of(u32(code)) else panic("it's a character")
      keys = keys_in("{mark}{mark}ab{mark}c {mark}d{mark}{mark}\t{mark}")
      expect keys.usable == "ac".bytes
      expect keys.shapeless == ["{mark}{mark}", "b{mark}", "{mark}", "d{mark}{mark}", "{mark}"]
    }
  }
}
