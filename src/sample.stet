// Biscuit, a made-up beagle, painted as a stack of ovals.
import parallel
import shading { Vec2, mix, noise, smoothstep, vec2 }
import ./picture { Picture }

// The canvas has the shape of a full page. It's 100 units wide, with 0 between Biscuit's eyes.
const width = 384
const height = 496
const pixels_per_unit: F32 = 3.84
const origin = vec2(50, 42)

// He holds his head to one side. Angles are in radians.
const head_tilt: F32 = 0.13

type Oval {
  center: Vec2,
  radii: Vec2,
  tone: F32,  // from 0 for black to 1 for white
  tilt: F32 = 0,
  blur: F32 = 0.4,          // how wide its edge is
  shade: F32 = 0,           // how much darker it gets toward its edge, to look round
  fur: F32 = 0,             // how strongly it's streaked
  is_paired: Bool = false,  // whether it has a mirror image on the other side
}

fn oval(x: F32, y: F32, across: F32, down: F32, tone: F32) -> Oval {
  Oval { center: vec2(x, y), radii: vec2(across, down), tone }
}

fn Oval.tilted(self, tilt: F32) -> Oval { Oval { ..self, tilt } }
fn Oval.blurred(self, blur: F32) -> Oval { Oval { ..self, blur } }
fn Oval.shaded(self, shade: F32) -> Oval { Oval { ..self, shade } }
fn Oval.furry(self) -> Oval { Oval { ..self, fur: 0.16 } }
fn Oval.paired(self) -> Oval { Oval { ..self, is_paired: true } }

// Each list goes from the back to the front.
const body: List<Oval> = [
  oval(2, 98, 39, 50, 0.56).shaded(0.3).furry(),          // shoulders
  oval(1, 64, 25, 34, 0.66).shaded(0.3).furry(),          // neck
  oval(0, 84, 16, 34, 1).blurred(4).shaded(0.1).furry(),  // chest
  oval(-2, 38, 26, 21, 0.04),                             // collar
  oval(-2, 33, 25, 19.5, 0.72).furry(),                   // throat
  oval(-2, 65, 7, 7, 0.04),                               // name tag
  oval(-2, 65, 4.6, 4.6, 0.9),
]

const head: List<Oval> = [
  oval(0, 16, 26, 24, 0.7).shaded(0.2).furry(),    // cheeks
  oval(0, -3, 29, 29, 0.68).shaded(0.22).furry(),  // skull
  oval(0, -2, 4.5, 28, 1).blurred(1.5),            // blaze
  oval(0, 20, 15, 15, 1).blurred(2),               // muzzle
  oval(0, 35, 15, 13, 0.95).shaded(0.1),           // chin
  oval(0, 30, 17, 11.5, 0.02),                     // mouth
  oval(0, 39, 8.6, 11.6, 0.05),                    // tongue
  oval(0, 39, 7, 10, 0.85),
  oval(0, 37, 0.8, 7, 0.2),
  oval(9.5, 24, 11.5, 8.5, 1).tilted(-0.3).shaded(0.12).paired(),  // lips
  oval(0, 25, 1, 6, 0.05),
  oval(0, 15.5, 9, 5.5, 0.02),  // nose
  oval(0, 18, 5.5, 5.5, 0.02),
  oval(-2, 13.5, 3.5, 1.3, 0.75).blurred(0.8),
  oval(13, -12, 5, 2.4, 0.95).tilted(0.3).blurred(1.5).paired(),  // eyebrows
  oval(13.5, -1, 8.5, 8, 0.88).blurred(1.5).paired(),             // eyes
  oval(13, -1, 5.8, 6, 0).paired(),
  oval(-14.5, -2.6, 1.5, 1.6, 1),
  oval(11.5, -2.6, 1.5, 1.6, 1),
  oval(27, -16, 9, 13, 0.12).tilted(-0.7).furry().paired(),  // ears
  oval(35, 7, 10.5, 29, 0.14).tilted(-0.13).shaded(0.12).furry().paired(),
]

fn turned(point: Vec2, angle: F32) -> Vec2 {
  if angle == 0 { return point }
  (cos, sin) = (angle.cos(), angle.sin())
  vec2(point.x * cos + point.y * sin, point.y * cos - point.x * sin)
}

// Returns the tone at a point after this oval is painted over what was there.
fn Oval.paint(self, point: Vec2, beneath: F32) -> F32 {
  offset = vec2(if @is_paired { point.x.abs() } else { point.x }, point.y) - @center
  if offset.length() > max(@radii.x, @radii.y) * 1.5 { return beneath }

  local = turned(offset, @tilt)
  reach = vec2(local.x / @radii.x, local.y / @radii.y).length()  // 1 on the edge
  cover = 1 - smoothstep(-@blur, @blur, (reach - 1) * min(@radii.x, @radii.y))
  if cover == 0 { return beneath }

  streak = noise(vec2(local.x * 0.7, local.y * 0.12)) - 0.5
  mix(beneath, @tone - @shade * reach * reach * reach + @fur * streak, cover)
}

fn pixel(x: Int, y: Int) -> u8 {
  point = vec2(F32(x), F32(y)) / pixels_per_unit - origin
  on_head = turned(point, head_tilt)

  var tone: F32 = 1
  for part in body { tone = part.paint(point, tone) }
  for part in head { tone = part.paint(on_head, tone) }
  u8((tone * 255).round().to_int_clamped(0, 255))
}

pub fn pet() -> Picture {
  pixels = parallel.filled_by(width * height, at => pixel(at % width, at / width))
  Picture { width, height, pixels }
}
