fn usable(listed: Str, broken: Str = "") -> Text {
  usable_keys(listed, broken).map(key => "{Char(key)}").join("")
}

expect usable("xo.x") == " .ox"
expect usable("") == " "
expect usable("abc", broken: "b z") == " ac"
expect usable("a½¢\n~") == " a~"
expect usable(usual_keys).size == 84

expect shapeless_keys("a½ ¢½\n") == ['½', '¢']
expect shapeless_keys(usual_keys).is_empty()
