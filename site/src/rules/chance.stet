// A number from 0 up to 1 that looks random, but is always the same for the same keys. So a garden
// grows the same way each time, with no generator to save.
pub fn chance(first: Int, second: Int = 0, third: Int = 0) -> F64 {
  var mixed: u32 = 0x9e3779b9
  for key in [first, second, third] {
    mixed = (mixed ^ u32.wrap(key)) *% 0x85ebca6b
    mixed = (mixed ^ (mixed >> 15)) *% 0xc2b2ae35
    mixed ^= mixed >> 13
  }

  F64(mixed) / 4294967296.0
}

test "chances are spread evenly" {
  expect 450 < List.filled_by(1000, i => chance(3, i)).count(it => it < 0.5) < 550
}
