part of instructions

// Whether all that's changed on a line is that its next pass has these runs.
spec fn has_typed(before: Line, after: Line, runs: [Run]) -> Bool {
  after == Line { ..before, pass: before.pass + 1, next: after.next }.pressing(pressed(runs))
}

proof fn reads_pass(text: [u8], pass: Int) {
  require current(text).is_understood(), pass == current(text).pass + 1, 1 <= pass <= 2

  spec longer = text + "\n  " + "pass" + " " + signed_decimal(pass)
  claim is_same_line(text, longer)
    and current(longer) == Line { ..current(text), pass, next: :label }

  typing.number_is_word(pass)
  typing.reads_word(text, "\n  ", "pass")
  typing.reads_word(text + "\n  " + "pass", " ", signed_decimal(pass))
}

proof fn reads_line_number(text: [u8], number: Int) {
  require number >= 0
  claim follow(text + "\nLine" + " " + signed_decimal(number))
    == follow(text) + [Line { ..typing.new_line(), number, next: :label }]

  typing.starts_line(text)
  typing.reads_word(text + "\nLine", " ", signed_decimal(number))
}

proof fn reads_blank_line(text: [u8], number: Int) {
  require number >= 0

  spec numbered = text + "\nLine" + " " + (signed_decimal(number) + ":")
  claim follow(numbered + " " + "leave" + " " + "blank")
    == follow(text) + [Line { ..typing.new_line(), number, pass: 2, next: :pass }]

  typing.starts_line(text)
  typing.reads_word(text + "\nLine", " ", signed_decimal(number) + ":")
  typing.reads_word(numbered, " ", "leave")
  typing.reads_word(numbered + " " + "leave", " ", "blank")
}
