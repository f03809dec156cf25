// Shares the paper between the portrait and its caption, before the picture is read.
import ./caption { Caption }
import ./failure { Failure }
import ./font { Key }
import ./options { Options, owners_caption }
import ./portrait { Grid }

pub fn bad_caption(problem: caption.Problem) -> Failure {
  :bad_input("--caption {problem.message()}")
}

// The portrait gets as much of `room` as suits its shape.
pub type Layout { pub readonly room: Grid, pub readonly caption: Caption? }

// Rule 9: a caption takes just two lines from the portrait's paper.
pub spec fn is_portraits_room(options: Options, room: Grid) -> Bool {
  room.columns == options.columns
    and room.lines == options.lines - if owners_caption(options).size > 0 { 2 } else { 0 }
}

pub spec fn Layout.suits(self, options: Options, keys: [Key]) -> Bool {
  is_portraits_room(options, @room)
    and caption.is_read(@caption, owners_caption(options), keys)
    and keys.has(font.space)
}

pub fn Layout.choose(options: Options, keys: [Key]) -> Layout {
  proved require keys.has(font.space)
  claim if succeeds { result.suits(options, keys) }

  {
    text = Caption.read(options.caption?.text() else "", keys)
    room = if text is none { options.paper() } else { caption.room_above(options.paper()) }
    Layout { room, caption: text }
  } catch problem {
    fail bad_caption(problem)
  }
}
