// Cuts the pet out of its picture.
import ./picture { white }
import ./shapes { Run, Shape, cover }

// The smallest rectangle of a picture that holds every kept pixel, with the others made white.
pub type Cutout {
  left: Size,
  top: Size,
  pub readonly width: Size,
  pub readonly height: Size,
  picture_width: Size,
  kept: List<List<Run>>,  // for each of the picture's rows, at least as far as the cutout's last
}

// Here and below, x and y are a pixel of the whole picture.
spec fn Cutout.keeps(self, x: Int, y: Int) -> Bool { 0 <= y < @kept.size and cover(@kept[y], x) }

spec fn is_marked(marked: [Shape], x: Int, y: Int) -> Bool {
  any shape in marked { shape.keeps(x, y) }
}

// Whether the runs are in order, apart, in the picture and never empty.
spec fn are_tidy(runs: [Run], width: Int) -> Bool {
  (every run in runs { 0 <= run.from < run.to <= width })
    and every i in 0..runs.size, j in i + 1..runs.size { runs[i].to < runs[j].from }
}

// The kept pixels of one of a picture's rows.
fn kept_runs(marked: [Shape], y: Size, width: Size) -> List<Run> {
  claim every x: Int {
    cover(result, x) == (0 <= x < width and is_marked(marked, x, y))
  }

  claim are_tidy(result, width)

  runs = marked.flat_map(shape => shape.runs(y)).sorted_by(run => run.from)
  prove every x: Int { cover(runs, x) == is_marked(marked, x, y) }

  var kept = List<Run>()
  for at, run in runs {
    invariant every x: Int { cover(kept, x) == (0 <= x < width and cover(runs[..at], x)) }
    invariant kept.is_empty() or (at > 0 and kept[kept.size - 1].from <= max(runs[at - 1].from, 0))

    (from, to) = (max(run.from, 0), min(run.to, width))
    if from >= to { continue }

    if kept.last() is some(before) and from <= before.to {
      kept[kept.size - 1] = Run { from: before.from, to: max(before.to, to) }
    } else {
      kept.push(Run { from, to })
    }
  }

  kept
}

// Whether every kept pixel is in the cutout's rectangle, and each of its sides has one.
spec fn Cutout.is_trimmed(self) -> Bool {
  (right, bottom) = (@left + @width, @top + @height)
  (every x: Int, y: Int {
    not @keeps(x, y) or (@left <= x < right and @top <= y < bottom)
  })
    and (any y: Int { @keeps(@left, y) })
    and (any y: Int { @keeps(right - 1, y) })
    and (any x: Int { @keeps(x, @top) })
    and (any x: Int { @keeps(x, bottom - 1) })
}

// Returns none if all the rows are empty.
fn Cutout.around(take kept: List<List<Run>>, width: Size) -> Cutout? {
  proved require every runs in kept { are_tidy(runs, width) }
  claim if result is some(pet) {
    pet.kept == old kept and pet.is_trimmed() and pet.picture_width == width
  } else {
    every runs in old kept { runs.is_empty() }
  }

  top = try kept.find_where(runs => not runs.is_empty())
  var left = width, right = 0, bottom = 0
  spec var leftmost = top, rightmost = top
  for y, runs in kept {
    invariant every row in 0..y {
      every run in kept[row] { left <= run.from and run.to <= right and row < bottom }
    }

    invariant if y <= top {
      left == width and right == 0 and bottom == 0
    } else {
      0 <= leftmost < y
        and cover(kept[leftmost], left)
        and 0 <= rightmost < y
        and cover(kept[rightmost], right - 1)
        and top < bottom <= y
        and not kept[bottom - 1].is_empty()
    }

    if runs.is_empty() { continue }
    spec leftmost = if runs[0].from < left { y } else { leftmost }
    spec rightmost = if runs[runs.size - 1].to > right { y } else { rightmost }
    left = min(left, runs[0].from)
    right = max(right, runs[runs.size - 1].to)
    bottom = y + 1
  }

  pet = Cutout { left, top, width: right - left, height: bottom - top, picture_width: width, kept }

  // These are kept pixels on each of its four sides.
  prove pet.keeps(left, leftmost) and pet.keeps(right - 1, rightmost)
  prove pet.keeps(pet.kept[top][0].from, top)
  prove pet.keeps(pet.kept[bottom - 1][0].from, bottom - 1)
  pet
}

// Returns none if the shapes keep no pixel of a picture of this size.
pub fn Cutout.of(marked: [Shape], width: Size, height: Size) -> Cutout? {
  claim every x: Int, y: Int {
    (result is some(pet) and pet.keeps(x, y))
      == (0 <= x < width and 0 <= y < height and is_marked(marked, x, y))
  }

  claim if result is some(pet) { pet.is_trimmed() and pet.picture_width == width }

  lowest = try marked.map(shape => shape.bottom()).max()
  prove every x: Int, y: Int { y < lowest or not is_marked(marked, x, y) }

  var kept = List.filled(lowest.clamp(0, height), List<Run>())
  kept.parallel_each((y, edit runs) => { runs = kept_runs(marked, y, width) })
  Cutout.around(kept, width)
}

// One of the cutout's rows, from the same pixels of the picture.
fn Cutout.row(self, y: Size, shades: [u8]) -> List<u8> {
  // Rule 8: a kept pixel has its own shade, and no other shade of the picture is passed on.
  claim result.size == @width
  claim every x, shade in result {
    shade == if @keeps(@left + x, @top + y) { shades[x] } else { white }
  }

  var row = List.filled(@width, white)
  for run in @kept[@top + y] {
    (from, to) = (run.from - @left, run.to - @left)
    row[from..to].copy_from(shades[from..to])
  }

  row
}

// Like `Picture.part`, which `read_part` does for the whole picture. That's called just once, since
// a read for each row is slow if they're short.
pub fn Cutout.part<E>(
  self,
  from: Size,
  to: Size,
  read_part: fn(Size, Size) -> List<u8> fails E,
) -> List<u8> {
  first = from / @width
  rows = min(to.ceil_div(@width), @height) - first
  start = (@top + first) * @picture_width + @left
  shades = read_part(start, start + rows * @picture_width)

  var pixels = List<u8>()
  pixels.reserve(to - from + 2 * @width)
  for y in 0..rows {
    pixels.extend(@row(first + y, shades[y * @picture_width..][..@width]))
  }

  pixels.remove_range(0, from % @width)
  pixels.truncate(to - from)
  pixels.grow_to(to - from, 0)
  pixels
}

// The old row or column that a new one's center falls on. A border belongs to the later one.
fn under_center(at: Size, old_size: Size, new_size: Size) -> Size {
  (2 * at + 1) * old_size / (2 * new_size)
}

// The first new row or column whose center falls on `old_at`, or after it.
fn first_centered_from(old_at: Size, old_size: Size, new_size: Size) -> Size {
  claim every at in 0..new_size {
    (at >= result) == ((2 * at + 1) * old_size / (2 * new_size) >= old_at)
  }

  (2 * old_at * new_size - old_size).ceil_div(2 * old_size)
}

// With the cutout scaled to this size, the pixels of row `y` whose centers fall on kept ones.
pub fn Cutout.counted_runs(self, y: Size, width: Size, height: Size) -> List<Run> {
  claim every x in 0..width {
    cover(result, x) == @keeps(
      @left + (2 * x + 1) * @width / (2 * width),
      @top + (2 * y + 1) * @height / (2 * height),
    )
  }

  @kept[@top + under_center(y, @height, height)].map(run => Run {
    from: first_centered_from(run.from - @left, @width, width),
    to: first_centered_from(run.to - @left, @width, width),
  })
}
