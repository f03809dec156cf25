// Shapes for tests to draw. They're small, so that they often meet each other, a picture's sides
// and the centers of its pixels.
import random
import ./picture { Picture }
import ./shapes { Outline, Point, Rectangle, Shape }

pub type Place = Int where -3 <= it <= 14
pub type Side = Int where 1 <= it <= 14

pub type SmallShape =
  | box(Place, Place, Side, Side)
  | oval(Place, Place, Side, Side)
  | outline([(Place, Place); 3], List<(Place, Place)>)

pub fn SmallShape.shape(self) -> Shape {
  match self {
    :box(left, top, width, height) => :box(Rectangle { left, top, width, height })
    :oval(left, top, width, height) => :oval(Rectangle { left, top, width, height })
    :outline(three, more) =>
      :outline(Outline { points: (more + three).map(((x, y)) => Point { x, y }) })
  }
}

// A picture of random shades, with some shapes on it.
pub data Scene { width: Side, height: Side, seed: u64, marked: List<SmallShape> }
  where 1 <= marked.size <= 4

pub fn Scene.shapes(self) -> List<Shape> { @marked.map(small => small.shape()) }

pub fn Scene.picture(self) -> Picture {
  var rng = random.new(@seed)
  pixels = List.filled_by(@width * @height, _ => u8(rng.below(256)))
  Picture { width: @width, height: @height, pixels }
}
