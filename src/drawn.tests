// Shapes for tests to draw. They're small, so that they often meet each other, a picture's sides
// and the centers of its pixels.
import ./shapes { Outline, Point, Rectangle, Shape }

pub type Place = Int where -3 <= it <= 14
pub type Side = Int where 1 <= it <= 14
pub type Corners = List<(Place, Place)> where 3 <= it.size <= 8

pub type SmallShape =
  | box(Place, Place, Side, Side)
  | oval(Place, Place, Side, Side)
  | outline(Corners)

pub fn SmallShape.shape(self) -> Shape {
  match self {
    :box(left, top, width, height) => :box(Rectangle { left, top, width, height })
    :oval(left, top, width, height) => :oval(Rectangle { left, top, width, height })
    :outline(corners) => :outline(Outline { points: corners.map(((x, y)) => Point { x, y }) })
  }
}
