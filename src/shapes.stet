// The shapes that mark a pet. Their numbers count the picture's pixels, from its top left corner.
import unicode

const max_number = 1_000_000

pub type Coordinate = Int where -max_number <= it <= max_number
pub type Length = Int where 1 <= it <= max_number

pub data Point { x: Coordinate, y: Coordinate }
pub data Rectangle { left: Coordinate, top: Coordinate, width: Length, height: Length }
pub data Outline { points: List<Point> } where points.size >= 3

pub type Shape = box(Rectangle) | oval(Rectangle) | outline(Outline)

fn read_coordinate(text: Str) -> Coordinate? { Coordinate.of(try text.to_int()) }
fn read_length(text: Str) -> Length? { Length.of(try text.to_int()) }

pub Rectangle is Shown {
  fn text(self) -> Text { "{@left},{@top},{@width},{@height}" }
}

pub Rectangle is FromText {
  misfit = "has to be X,Y,W,H, in whole numbers from -1000000 to 1000000, with W and H at least 1"

  fn read(text: Str) -> Rectangle? {
    [left, top, width, height] = text.split(',').list() else return none
    Rectangle {
      left: try read_coordinate(left),
      top: try read_coordinate(top),
      width: try read_length(width),
      height: try read_length(height),
    }
  }
}

pub Outline is Shown {
  fn text(self) -> Text { @points.map(point => "{point.x},{point.y}").join(" ") }
}

pub Outline is FromText {
  misfit =
    "has to be three or more points, as 'X,Y X,Y X,Y', in whole numbers from -1000000 to 1000000"

  fn read(text: Str) -> Outline? {
    var points = List<Point>()
    for word in unicode.words(text) {
      (x, y) = word.cut(',')
      points.push(Point { x: try read_coordinate(x), y: try read_coordinate(try y) })
    }

    if points.size < 3 { return none }
    Outline { points }
  }
}
