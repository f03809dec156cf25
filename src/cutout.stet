// Cuts the pet out of its picture.
import ./picture { white }
import ./shapes { Run, Shape }

// The smallest rectangle of a picture that holds every kept pixel, with the others made white.
pub type Cutout {
  left: Size,
  top: Size,
  pub readonly width: Size,
  pub readonly height: Size,
  picture_width: Size,
  kept: List<List<Run>>,  // for each of the picture's rows, at least as far as the cutout's last
}

// The kept pixels of one of a picture's rows. The runs are in order, apart and never empty.
fn kept_runs(marked: [Shape], y: Size, width: Size) -> List<Run> {
  var kept = List<Run>()
  for run in marked.flat_map(shape => shape.runs(y)).sorted_by(run => run.from) {
    (from, to) = (max(run.from, 0), min(run.to, width))
    if from >= to { continue }

    if kept.last() is some(before) and from <= before.to {
      kept[kept.size - 1] = Run { from: before.from, to: max(before.to, to) }
    } else {
      kept.push(Run { from, to })
    }
  }

  kept
}

// Returns none if the shapes keep no pixel of a picture of this size.
pub fn Cutout.of(marked: [Shape], width: Size, height: Size) -> Cutout? {
  lowest = try marked.map(shape => shape.bottom()).max()
  var kept = List.filled(lowest.clamp(0, height), List<Run>())
  kept.parallel_each((y, edit runs) => { runs = kept_runs(marked, y, width) })

  top = try kept.find_where(runs => not runs.is_empty())
  var left = width, right = 0, bottom = 0
  for y, runs in kept {
    if runs.is_empty() { continue }
    left = min(left, runs[0].from)
    right = max(right, runs[runs.size - 1].to)
    bottom = y + 1
  }

  Cutout { left, top, width: right - left, height: bottom - top, picture_width: width, kept }
}

// One of the cutout's rows, from the same pixels of the picture.
fn Cutout.row(self, y: Size, shades: [u8]) -> List<u8> {
  var row = List.filled(@width, white)
  for run in @kept[@top + y] {
    (from, to) = (run.from - @left, run.to - @left)
    row[from..to].copy_from(shades[from..to])
  }

  row
}

// Like `Picture.part`, which `read_part` does for the whole picture. That's called just once, since
// a read for each row is slow if they're short.
pub fn Cutout.part<E>(
  self,
  from: Size,
  to: Size,
  read_part: fn(Size, Size) -> List<u8> fails E,
) -> List<u8> {
  first = from / @width
  rows = min(to.ceil_div(@width), @height) - first
  start = (@top + first) * @picture_width + @left
  shades = read_part(start, start + rows * @picture_width)

  var pixels = List<u8>()
  pixels.reserve(to - from + 2 * @width)
  for y in 0..rows {
    pixels.extend(@row(first + y, shades[y * @picture_width..][..@width]))
  }

  pixels.remove_range(0, from % @width)
  pixels.truncate(to - from)
  pixels.grow_to(to - from, 0)
  pixels
}

// The old row or column that a new one's center falls on. A border belongs to the later one.
fn under_center(at: Size, old_size: Size, new_size: Size) -> Size {
  (2 * at + 1) * old_size / (2 * new_size)
}

// The first new row or column whose center falls on `old_at`, or after it.
fn first_centered_from(old_at: Size, old_size: Size, new_size: Size) -> Size {
  (2 * old_at * new_size - old_size).ceil_div(2 * old_size)
}

// With the cutout scaled to this size, the pixels of row `y` whose centers fall on kept ones.
pub fn Cutout.counted_runs(self, y: Size, width: Size, height: Size) -> List<Run> {
  @kept[@top + under_center(y, @height, height)].map(run => Run {
    from: first_centered_from(run.from - @left, @width, width),
    to: first_centered_from(run.to - @left, @width, width),
  })
}
