// Draws a letter shape from a short description of its strokes.
//
// Strokes are separated by `|`. Each is a list of points, `x,y`, in pixels from the patch's top
// left corner. The pen goes straight from point to point, but only bends toward one that's marked
// `~`. A stroke with a single point is a dot.
import vectors { vec2 }
import ./patch { Patch }

type Point = vectors.Vec2<F64>
type Waypoint { point: Point, is_bend: Bool }

const line_radius = 0.85
const dot_radius = 1.5
const steps_per_curve = 4

// One strike through a ribbon isn't quite black, so a second one still darkens it.
const strike_ink = 215.0

fn parse_waypoint(word: Str) -> Waypoint? {
  (x, y) = word.trim_prefix("~").cut(',')
  point = vec2(try x.to_float(), try (try y).to_float())
  Waypoint { point, is_bend: word.starts_with("~") }
}

fn between(from: Point, to: Point, share: F64) -> Point { from + (to - from) * share }

// Replaces each bend with short straight lines along a quadratic curve. As in a TrueType font, two
// bends in a row meet halfway between them.
fn straighten(waypoints: [Waypoint]) -> List<Point> {
  var path = List<Point>()
  for at, waypoint in waypoints {
    if not waypoint.is_bend {
      path.push(waypoint.point)
      continue
    }

    (from, bend, next) = (path[path.size - 1], waypoint.point, waypoints[at + 1])
    to = if next.is_bend { between(bend, next.point, 0.5) } else { next.point }
    for step in 1..=steps_per_curve {
      share = F64(step) / F64(steps_per_curve)
      path.push(between(between(from, bend, share), between(bend, to, share), share))
    }
  }

  path
}

fn distance_to_line(point: Point, from: Point, to: Point) -> F64 {
  along = to - from
  share = if from == to { 0.0 } else { (point - from).dot(along) / along.dot(along) }
  (point - between(from, to, share.clamp(0.0, 1.0))).length()
}

// The range of rows or columns that a line from `a` to `b` may touch.
fn span(a: F64, b: F64, radius: F64, size: Size) -> (Int, Int) {
  low = (min(a, b) - radius).floor()
  high = (max(a, b) + radius).ceil()
  (low.to_int_clamped(0, size), high.to_int_clamped(0, size))
}

fn draw_line(edit shape: Patch, from: Point, to: Point, radius: F64) {
  (left, right) = span(from.x, to.x, radius, patch.width)
  (top, bottom) = span(from.y, to.y, radius, patch.height)
  for y in top..bottom {
    for x in left..right {
      center = vec2(F64(x) + 0.5, F64(y) + 0.5)
      covered = (radius + 0.5 - distance_to_line(center, from, to)).clamp(0.0, 1.0)
      edit ink = shape[y * patch.width + x]
      ink = max(ink, u8((covered * strike_ink).round().to_int_clamped(0, 255)))
    }
  }
}

// The strokes are the program's own, so a mistake in them is a bug.
pub fn draw(strokes: Str) -> Patch {
  var shape = patch.blank
  for stroke in strokes.split('|') {
    waypoints = stroke.words().map(word => parse_waypoint(word) else panic("a malformed point"))
    path = straighten(waypoints)
    if path is [dot] { draw_line(edit shape, dot, dot, dot_radius) }
    for at in 1..path.size { draw_line(edit shape, path[at - 1], path[at], line_radius) }
  }

  shape
}
