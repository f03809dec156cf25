// The shapes that mark a pet. Their numbers count the picture's pixels, from its top left corner.
part proofs/shapes

import unicode

const max_number = 1_000_000

pub type Coordinate = Int where -max_number <= it <= max_number
pub type Length = Int where 1 <= it <= max_number

pub data Point { x: Coordinate, y: Coordinate }
pub data Rectangle { left: Coordinate, top: Coordinate, width: Length, height: Length }
pub data Outline { points: List<Point> } where points.size >= 3

pub type Shape = box(Rectangle) | oval(Rectangle) | outline(Outline)

fn read_coordinate(text: Str) -> Coordinate? { Coordinate.of(try text.to_int()) }
fn read_length(text: Str) -> Length? { Length.of(try text.to_int()) }

pub Rectangle is Shown {
  fn text(self) -> Text { "{@left},{@top},{@width},{@height}" }
}

pub Rectangle is FromText {
  misfit = "has to be X,Y,W,H, in whole numbers from -1000000 to 1000000, with W and H at least 1"

  fn read(text: Str) -> Rectangle? {
    [left, top, width, height] = text.split(',').list() else return none
    Rectangle {
      left: try read_coordinate(left),
      top: try read_coordinate(top),
      width: try read_length(width),
      height: try read_length(height),
    }
  }
}

pub Outline is Shown {
  fn text(self) -> Text { @points.map(point => "{point.x},{point.y}").join(" ") }
}

pub Outline is FromText {
  misfit =
    "has to be three or more points, as 'X,Y X,Y X,Y', in whole numbers from -1000000 to 1000000"

  fn read(text: Str) -> Outline? {
    var points = List<Point>()
    for word in unicode.words(text) {
      (x, y) = word.cut(',')
      points.push(Point { x: try read_coordinate(x), y: try read_coordinate(try y) })
    }

    if points.size < 3 { return none }
    Outline { points }
  }
}

// The claims below count in half pixels, so the center of pixel x is at 2x + 1.
spec fn Rectangle.holds(self, x: Int, y: Int) -> Bool {
  2 * @left <= 2 * x + 1 <= 2 * (@left + @width) and 2 * @top <= 2 * y + 1 <= 2 * (@top + @height)
}

// (across / width)² + (down / height)² <= 1, without the division.
spec fn Rectangle.oval_holds(self, x: Int, y: Int) -> Bool {
  (across, down) = (2 * x + 1 - 2 * @left - @width, 2 * y + 1 - 2 * @top - @height)
  (wide, tall) = (@width * @width, @height * @height)
  across * across * tall + down * down * wide <= wide * tall
}

// Whether the line between two points passes through the middle of row `y`.
spec fn spans(a: Point, b: Point, y: Int) -> Bool { (2 * a.y < 2 * y + 1) != (2 * b.y < 2 * y + 1) }

// This is 0 if a pixel's center is on such a line, and above 0 if it's to the right.
spec fn side(a: Point, b: Point, x: Int, y: Int) -> Int {
  (upper, lower) = if a.y < b.y { (a, b) } else { (b, a) }
  (2 * x + 1 - 2 * upper.x) * (lower.y - upper.y) - (2 * y + 1 - 2 * upper.y) * (lower.x - upper.x)
}

// Which side a pixel is on, of the edge that ends at this point. It's -1 if that misses its row.
spec fn side_of_edge(points: [Point], at: Int, x: Int, y: Int) -> Int {
  if not (0 <= at < points.size) { return -1 }
  (a, b) = (points[if at == 0 { points.size - 1 } else { at - 1 }], points[at])
  if spans(a, b, y) { side(a, b, x, y) } else { -1 }
}

// The center is on an edge, or a ray to its left crosses an odd number of them.
spec fn outline_holds(points: [Point], x: Int, y: Int) -> Bool {
  edges = range_list(0, points.size)
  edges.count(at => side_of_edge(points, at, x, y) == 0) > 0
    or edges.count(at => side_of_edge(points, at, x, y) > 0) % 2 == 1
}

// Whether a pixel's center is inside the shape, or on its edge.
pub spec fn Shape.keeps(self, x: Int, y: Int) -> Bool {
  match self {
    :box(frame) => frame.holds(x, y)
    :oval(frame) => frame.oval_holds(x, y)
    :outline(outline) => outline_holds(outline.points, x, y)
  }
}

// The pixels `from..to` of a row. It may be empty, or off the picture.
pub data Run { from: Int, to: Int }

pub spec fn cover(runs: [Run], x: Int) -> Bool {
  any run in runs { run.from <= x < run.to }
}

// The shape keeps nothing in this row, or below it.
pub fn Shape.bottom(self) -> Int {
  claim every x: Int, y: Int { y < result or not @keeps(x, y) }

  match self {
    :box(frame) | :oval(frame) => {
      prove every x: Int, y: Int { y < frame.top + frame.height or not frame.oval_holds(x, y) } by {
        oval_is_in_frame(frame, x, y)
      }

      frame.top + frame.height
    }
    :outline(outline) => {
      lowest = outline.points.map(point => point.y).max() else panic("it has points")
      prove every x: Int, y: Int { y < lowest or not outline_holds(outline.points, x, y) } by {
        if y >= lowest { outline_is_above(outline.points, x, y) }
      }

      lowest
    }
  }
}

// The pixels of row `y` whose centers are inside the shape, or on its edge. The runs may overlap.
pub fn Shape.runs(self, y: Int) -> List<Run> {
  claim every x: Int { cover(result, x) == @keeps(x, y) } by {
    if self is :oval(frame) { oval_is_in_frame(frame, x, y) }
  }

  match self {
    :box(frame) | :oval(frame) if not (frame.top <= y < frame.top + frame.height) => []
    :box(frame) => [Run { from: frame.left, to: frame.left + frame.width }]
    :oval(frame) => [oval_run(frame, y)]
    :outline(outline) => outline_runs(outline.points, y)
  }
}

// Distances from the oval's center are in half pixels, which keeps them whole.
fn oval_run(frame: Rectangle, y: Int) -> Run {
  require frame.top <= y < frame.top + frame.height
  claim every x: Int { (result.from <= x < result.to) == frame.oval_holds(x, y) }

  Rectangle { left, top, width, height } = frame
  down = 2 * (y - top) + 1 - height
  reach = Int(i128(width * width) * (height * height - down * down) / (height * height)).isqrt()
  prove every x: Int {
    frame.oval_holds(x, y) == (-reach <= 2 * (x - left) + 1 - width <= reach)
  } by {
    spec room = width * width * (height * height - down * down)
    fits_under_root(2 * (x - left) + 1 - width, height * height, room, reach)
  }

  prove reach <= width
  margin = (width - reach) / 2
  Run { from: left + margin, to: left + width - margin }
}

// Where an edge crosses the middle of row `y`. That's 2x if it's just at the center of pixel x, and
// 2x + 1 if it's anywhere between that center and the next.
fn crossing(upper: Point, lower: Point, y: Int) -> Int {
  require upper.y <= y < lower.y
  claim every x: Int { (result == 2 * x) == (side(upper, lower, x, y) == 0) }
  claim every x: Int { (result < 2 * x) == (side(upper, lower, x, y) > 0) }

  (across, down) = (lower.x - upper.x, lower.y - upper.y)
  place = (2 * upper.x - 1) * down + across * (2 * (y - upper.y) + 1)
  place.floor_div(2 * down) + place.ceil_div(2 * down)
}

// The middle of a row never meets a corner or a level edge, so its crossings come in pairs.
fn outline_runs(points: [Point], y: Int) -> List<Run> {
  claim every x: Int { cover(result, x) == outline_holds(points, x, y) }

  var crossings = List<Int>(), previous = points[points.size - 1]
  for at, point in points {
    invariant previous == points[if at == 0 { points.size - 1 } else { at - 1 }]
    invariant crossings.size % 2 == Int(spans(points[points.size - 1], previous, y))
    invariant every x: Int {
      crossings.count(place => place == 2 * x)
        == range_list(0, at).count(edge => side_of_edge(points, edge, x, y) == 0)
    }

    invariant every x: Int {
      crossings.count(place => place < 2 * x)
        == range_list(0, at).count(edge => side_of_edge(points, edge, x, y) > 0)
    }

    if previous.y <= y < point.y { crossings.push(crossing(previous, point, y)) }
    if point.y <= y < previous.y { crossings.push(crossing(point, previous, y)) }
    previous = point
  }

  crossings.sort()
  runs = List.filled_by(crossings.size / 2, pair => Run {
    from: crossings[2 * pair].ceil_div(2),
    to: crossings[2 * pair + 1].floor_div(2) + 1,
  })

  prove every x: Int { cover(runs, x) == outline_holds(points, x, y) } by {
    pairs_enclose(crossings, runs, x)
  }

  runs
}
