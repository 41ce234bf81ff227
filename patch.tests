import ./relaysum { sum }

test "a patch gives the checksum of the changed message" (
  front: List<u8>,
  field: List<(u8, u8)>,
  back: List<u8>,
) {
  old_bytes = field.map(pair => pair.0)
  new_bytes = field.map(pair => pair.1)
  before = front + old_bytes + back
  patched = sum(before).patched(old_bytes, new_bytes, front.size, before.size)
  expect patched == sum(front + new_bytes + back)
}

test "a field of several pieces can go from all 0 to all 255 and back" {
  size = each(max_piece, max_piece + 1, 2 * max_piece + 7)
  zeros = List.filled(size, u8(0))
  full = List.filled(size, u8(255))
  with_zeros = sum(concat(["ab", zeros, "cde"]))
  with_full = sum(concat(["ab", full, "cde"]))
  expect with_zeros.patched(zeros, full, 2, size + 5) == with_full
  expect with_full.patched(full, zeros, 2, size + 5) == with_zeros
}

// A message of n zeros sums to 1 and n, and its first byte counts n times.
test "a message may be longer than the modulus" {
  size = each(modulus - 1, modulus, modulus + 1, 1 << 55)
  zeros = Checksum { low: 1, high: Sum(size % modulus) }
  changed = Checksum { low: 256, high: Sum(size % modulus * 256 % modulus) }
  expect zeros.patched([0], [255], 0, size) == changed
  expect changed.patched([255], [0], 0, size) == zeros
}
