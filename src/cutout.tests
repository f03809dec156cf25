import ./drawn { Scene }
import ./plain
import ./shapes { Rectangle }

fn box(left: Int, top: Int, width: Int, height: Int) -> Shape {
  :box(Rectangle { left, top, width, height })
}

test "runs that overlap or touch are joined, and what's off the picture is dropped" {
  marked = [box(8, 0, 9, 1), box(1, 0, 1, 1), box(-2, 0, 6, 1), box(4, 0, 1, 1), box(-9, 0, 9, 1)]
  expect kept_runs(marked, 0, 10) == [Run { from: 0, to: 5 }, Run { from: 8, to: 10 }]
}

test "shapes that only touch the picture keep nothing" {
  marked = [box(-5, 0, 5, 9), box(0, -5, 9, 5), box(4, 0, 1, 1), box(0, 3, 1, 1)]
  expect Cutout.of(marked, 4, 3) is none
  expect Cutout.of([box(0, -9, 1, 1)], 4, 3) is none
}

test "a cutout, and any part of it, has the plain version's pixels" (scene: Scene, a: u8, b: u8) {
  (source, marked) = (scene.picture(), scene.shapes())
  found = Cutout.of(marked, source.width, source.height)
  expected = plain.cut_out(source, marked) else {
    expect found is none
    return
  }

  pet = found else panic("some pixels are kept")
  expect (pet.width, pet.height) == (expected.picture.width, expected.picture.height)
  (size, start) = (pet.width * pet.height, Int(a) % (pet.width * pet.height))
  for (from, to) in [(0, size), (start, start + b)] {
    expect pet.part(from, to, (i, j) => source.part(i, j)) == expected.picture.part(from, to)
  }
}

test "a center on a border falls on the pixel to the right, or below" {
  pet = Cutout.of([box(0, 0, 1, 1), box(1, 1, 1, 1)], 2, 2) else panic("two are kept")
  expect pet.counted_runs(0, 1, 1) == [Run { from: 0, to: 1 }]

  others = Cutout.of([box(0, 0, 2, 1), box(0, 0, 1, 2)], 2, 2) else panic("three are kept")
  expect others.counted_runs(0, 1, 1).all(run => run.from == run.to)
}

type NewSide = Int where 1 <= it <= 30

test "a scaled pixel is counted once if the plain version counts it, and otherwise never" (
  scene: Scene,
  width: NewSide,
  height: NewSide,
) {
  expected = plain.cut_out(scene.picture(), scene.shapes()) else return
  pet = Cutout.of(scene.shapes(), scene.width, scene.height) else panic("some pixels are kept")
  for y in 0..height {
    runs = pet.counted_runs(y, width, height)
    expect runs.all(run => 0 <= run.from <= run.to <= width)
    for x in 0..width {
      expect runs.count(run => run.from <= x < run.to) == Int(expected.counts(x, y, width, height))
    }
  }
}
