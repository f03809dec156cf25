// The shapes that mark a pet. Their numbers count the picture's pixels, from its top left corner.
import unicode

const max_number = 1_000_000

pub type Coordinate = Int where -max_number <= it <= max_number
pub type Length = Int where 1 <= it <= max_number

pub data Point { x: Coordinate, y: Coordinate }
pub data Rectangle { left: Coordinate, top: Coordinate, width: Length, height: Length }
pub data Outline { points: List<Point> } where points.size >= 3

pub type Shape = box(Rectangle) | oval(Rectangle) | outline(Outline)

fn read_coordinate(text: Str) -> Coordinate? { Coordinate.of(try text.to_int()) }
fn read_length(text: Str) -> Length? { Length.of(try text.to_int()) }

pub Rectangle is Shown {
  fn text(self) -> Text { "{@left},{@top},{@width},{@height}" }
}

pub Rectangle is FromText {
  misfit = "has to be X,Y,W,H, in whole numbers from -1000000 to 1000000, with W and H at least 1"

  fn read(text: Str) -> Rectangle? {
    [left, top, width, height] = text.split(',').list() else return none
    Rectangle {
      left: try read_coordinate(left),
      top: try read_coordinate(top),
      width: try read_length(width),
      height: try read_length(height),
    }
  }
}

pub Outline is Shown {
  fn text(self) -> Text { @points.map(point => "{point.x},{point.y}").join(" ") }
}

pub Outline is FromText {
  misfit =
    "has to be three or more points, as 'X,Y X,Y X,Y', in whole numbers from -1000000 to 1000000"

  fn read(text: Str) -> Outline? {
    var points = List<Point>()
    for word in unicode.words(text) {
      (x, y) = word.cut(',')
      points.push(Point { x: try read_coordinate(x), y: try read_coordinate(try y) })
    }

    if points.size < 3 { return none }
    Outline { points }
  }
}

// The pixels `from..to` of a row. It may be empty, or off the picture.
pub data Run { from: Int, to: Int }

// The shape keeps nothing in this row, or below it.
pub fn Shape.bottom(self) -> Int {
  match self {
    :box(frame) | :oval(frame) => frame.top + frame.height
    :outline(outline) => outline.points.map(point => point.y).max() else panic("it has points")
  }
}

// The pixels of row `y` whose centers are inside the shape, or on its edge. The runs may overlap.
pub fn Shape.runs(self, y: Int) -> List<Run> {
  match self {
    :box(frame) | :oval(frame) if not (frame.top <= y < frame.top + frame.height) => []
    :box(frame) => [Run { from: frame.left, to: frame.left + frame.width }]
    :oval(frame) => [oval_run(frame, y)]
    :outline(outline) => outline_runs(outline.points, y)
  }
}

// Distances from the oval's center are in half pixels, which keeps them whole.
fn oval_run(frame: Rectangle, y: Int) -> Run {
  require frame.top <= y < frame.top + frame.height

  Rectangle { left, top, width, height } = frame
  down = 2 * (y - top) + 1 - height
  reach = Int(i128(width * width) * (height * height - down * down) / (height * height)).isqrt()
  margin = (width - reach) / 2
  Run { from: left + margin, to: left + width - margin }
}

// Where an edge crosses the middle of row `y`. That's 2x if it's just at the center of pixel x, and
// 2x + 1 if it's anywhere between that center and the next.
fn crossing(upper: Point, lower: Point, y: Int) -> Int {
  require upper.y <= y < lower.y

  (across, down) = (lower.x - upper.x, lower.y - upper.y)
  place = (2 * upper.x - 1) * down + across * (2 * (y - upper.y) + 1)
  place.floor_div(2 * down) + place.ceil_div(2 * down)
}

// The middle of a row never meets a corner or a level edge, so its crossings come in pairs.
fn outline_runs(points: [Point], y: Int) -> List<Run> {
  var crossings = List<Int>(), previous = points[points.size - 1]
  for point in points {
    if previous.y <= y < point.y { crossings.push(crossing(previous, point, y)) }
    if point.y <= y < previous.y { crossings.push(crossing(point, previous, y)) }
    previous = point
  }

  crossings.sort()
  List.filled_by(crossings.size / 2, pair => Run {
    from: crossings[2 * pair].ceil_div(2),
    to: crossings[2 * pair + 1].floor_div(2) + 1,
  })
}
