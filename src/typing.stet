// What a typist does with the instructions. This is only for claims, and is never built.
//
// The typist has the printed words and the letter shapes, and shares nothing else with the code
// that writes the instructions or draws the preview.
part proofs/typing

import ./font { Key, space }
import ./patch

// What the typist expects next. After a word that makes no sense there, they're lost for good.
pub spec type Next = line_number | label | blank | pass | pass_number | column | step | lost

// The keys that have been pressed on one line, from the left margin, in each of its passes.
pub spec data Line { number: Int, first: List<Key>, second: List<Key>, pass: Int, next: Next }

pub spec fn new_line() -> Line {
  Line { number: 0, first: [], second: [], pass: 0, next: :line_number }
}

pub spec fn Line.is_understood(self) -> Bool { @next is :label | :pass | :step }

// The keys of the pass that's being typed.
pub spec fn Line.keys(self) -> [Key] {
  if @pass == 1 { @first } else { @second }
}

pub spec fn Line.pressing(self, keys: [Key]) -> Line {
  if @pass == 1 {
    Line { ..self, first: @first + keys }
  } else {
    Line { ..self, second: @second + keys }
  }
}

spec fn without_end(word: [u8], end: [u8]) -> [u8]? {
  if end.size <= word.size and word[word.size - end.size..] == end {
    word[..word.size - end.size]
  } else {
    none
  }
}

// A step such as `M`, `␣` or `12×M`.
pub spec fn read_step(word: [u8]) -> [Key]? {
  opaque

  last = try word.last()
  (before, key) = if without_end(word, "␣") is some(rest) {
    (rest, space)
  } else if ' ' < last <= '~' {
    (word[..word.size - 1], Key(last))
  } else {
    return none
  }

  count = if before.size == 0 { 1 } else { try parsed_int(try without_end(before, "×")) }
  range_list(0, count).map(_ => key)
}

pub spec fn Line.read(self, word: [u8]) -> Line {
  lost = Line { ..self, next: :lost }
  match @next {
    :line_number => {
      number = parsed_int(without_end(word, ":") else word) else return lost
      Line { ..self, number, next: :label }
    }
    :blank => if word == "blank" { Line { ..self, pass: 2, next: :pass } } else { lost }
    :pass => if word == "pass" { Line { ..self, next: :pass_number } } else { lost }
    :pass_number => {
      if @pass < 2 and parsed_int(word) == @pass + 1 {
        Line { ..self, pass: @pass + 1, next: :label }
      } else {
        lost
      }
    }

    // The carriage has to be where the row says.
    :column => if word == signed_decimal(@keys().size + 1) + ":" {
      Line { ..self, next: :step }
    } else {
      lost
    }
    :label | :step => {
      if word == "pass" { return Line { ..self, next: :pass_number } }
      if word == "col" and @pass > 0 { return Line { ..self, next: :column } }
      if @next is :label {
        if word == "leave" and @pass == 0 { return Line { ..self, next: :blank } }
        return if word == "nothing" and @pass > 0 { Line { ..self, next: :pass } } else { lost }
      }

      keys = read_step(word) else return lost
      @pressing(keys)
    }
    :lost => lost
  }
}

spec fn lines_after(words: [List<u8>]) -> [Line] {
  word = words.last() else return []
  lines = lines_after(words[..words.size - 1])
  if word == "Line" { return lines + [new_line()] }
  line = lines.last() else return []  // What comes before the first line is the heading.
  lines[..lines.size - 1] + [line.read(word)]
}

// The lines that are typed, from the top, by following some instructions word by word.
pub spec fn follow(text: [u8]) -> [Line] {
  opaque

  lines_after(text.word_list())
}

// Whether a line is understood, has the right number, and needs only these columns and keys.
pub spec fn Line.can_be_typed(self, number: Int, columns: Int, keys: [Key]) -> Bool {
  @is_understood()
    and @number == number
    and @first.size <= columns
    and @second.size <= columns
    and (every key in @first { keys.has(key) })
    and (every key in @second { keys.has(key) })
}

// The share of the light, out of 255, that a pass lets through at one pixel of its line.
pub spec fn light(keys: [Key], x: Int, y: Int) -> Int {
  claim 0 <= result <= 255

  key = keys.get(x / patch.width) else space
  255 - (font.shape(key).get(y * patch.width + x % patch.width) else 0)
}

// What a typed line looks like, as a PNG stores it: each row is a 0 and then its pixels.
pub spec fn Line.rows(self, columns: Int) -> [u8] {
  opaque

  range_list(0, (columns * patch.width + 1) * patch.height).map(at => @byte(columns, at))
}

pub spec fn Line.byte(self, columns: Int, at: Int) -> u8 {
  stride = max(columns, 0) * patch.width + 1
  (x, y) = (at % stride - 1, at / stride)
  if x < 0 { 0 } else { u8(light(@first, x, y) * light(@second, x, y) / 255) }
}

// The same for a whole page.
pub spec fn paper(lines: [Line], columns: Int) -> [u8] {
  lines.flat_map(line => line.rows(columns))
}
