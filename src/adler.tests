import random
import ./plain

// The expected checksums come from Python's zlib.
expect sums_of("Wikipedia").checksum() == 0x11e6_0398
expect sums_of(List.filled(200_000, u8(255))).checksum() == 0x14d06057

test "no lane overflows, even if every byte is 255" {
  bytes = List.filled(2 * lanes * max_steps + 1, u8(255))
  expect sums_of(bytes).checksum() == plain.adler32(bytes)
}

test "parts that are joined give the plain checksum of the whole" (sizes: (u8, u8), seed: u64) {
  var rng = random.new(seed)
  first = List.filled_by(sizes.0, _ => u8(rng.below(256)))
  second = List.filled_by(sizes.1, _ => u8(rng.below(256)))
  expect sums_of(first).then(sums_of(second)).checksum() == plain.adler32(first + second)
}
