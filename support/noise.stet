// Random bytes for the tests, the checks and the benchmark. The package itself doesn't use this.

import random

// The same seed gives the same bytes. They're drawn four at a time, so that a gigabyte is quick.
pub fn noise(size: Size, seed: Int) -> List<u8> {
  var rng = random.new(seed), bytes = List.filled(size.round_up(4), u8(0))
  for at in 0..size by 4 { bytes.store_le32(at, u32(rng.below(1 << 32))) }
  bytes.truncate(size)
  bytes
}
