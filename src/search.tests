fn flat(ink: u8) -> Patch { [ink; patch.area] }

expect closest([flat(9)], flat(200)) == 0
expect closest([flat(0), flat(100), flat(255)], flat(120)) == 1

test "the first of the closest wins a tie" {
  expect closest([flat(0), flat(10), flat(30)], flat(20)) == 1
  expect closest([flat(0), flat(20), flat(20)], flat(20)) == 1
}
