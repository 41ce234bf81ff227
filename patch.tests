import sim
import tasks
import ./relaysum { sum }
import ./support/noise { noise }

test "a patch gives the checksum of the changed message" (
  front: List<u8>,
  field: List<(u8, u8)>,
  back: List<u8>,
) {
  old_bytes = field.map(pair => pair.0)
  new_bytes = field.map(pair => pair.1)
  before = front + old_bytes + back
  patched = sum(before).patched(old_bytes, new_bytes, front.size, before.size)
  expect patched == sum(front + new_bytes + back)
}

test "a field of several pieces can go from all 0 to all 255 and back" {
  piece = each(rows.max_stretch, plain_patch.max_piece)
  size = each(piece, piece + 1, 2 * piece + 7)
  zeros = List.filled(size, u8(0))
  full = List.filled(size, u8(255))
  with_zeros = sum(concat(["ab", zeros, "cde"]))
  with_full = sum(concat(["ab", full, "cde"]))
  expect with_zeros.patched(zeros, full, 2, size + 5) == with_full
  expect with_full.patched(full, zeros, 2, size + 5) == with_zeros
}

// A message of n zeros sums to 1 and n, and its first byte counts n times.
test "a message may be longer than the modulus" {
  size = each(modulus - 1, modulus, modulus + 1, 1 << 55)
  zeros = Checksum { low: 1, high: Sum(size % modulus) }
  changed = Checksum { low: 256, high: Sum(size % modulus * 256 % modulus) }
  expect zeros.patched([0], [255], 0, size) == changed
  expect changed.patched([255], [0], 0, size) == zeros
}

fn is_refused(old_size: Size, new_size: Size, at: Size, message_size: Size) -> Bool {
  sim.allow_panics(1)
  (old_bytes, new_bytes) = (List.filled(old_size, u8(1)), List.filled(new_size, u8(2)))
  _ = tasks.isolated(() => sum("ore").patched(old_bytes, new_bytes, at, message_size)) catch _ {
    return true
  }

  false
}

// There's a size here for each way of patching.
test "a field can't change its size" {
  old_size = each(0, 1, 3, 4, 16, 17, 3000)
  new_size = each(0, 1, 3, 4, 16, 17, 3000)
  expect is_refused(old_size, new_size, at: 5, message_size: 5000) == (old_size != new_size)
}

test "a field may reach the message's end, but not go past it" {
  size = each(0, 1, 3, 4, 16, 17, 3000)
  expect not is_refused(size, size, at: 0, message_size: size)
  expect not is_refused(size, size, at: 5000 - size, message_size: 5000)
  expect is_refused(size, size, at: 5001 - size, message_size: 5000)
  expect is_refused(size + 1, size + 1, at: 0, message_size: size)
  expect is_refused(size, size, at: 1 << 56, message_size: 5000)
}

// These take both sums past the modulus and below 0, by as much as a field of each size can.
test "every short size agrees with the plain version, at the limits of each number" {
  start_sum: Sum = each(0, modulus - 1)
  start = Checksum { low: start_sum, high: start_sum }
  following = each(0, modulus - 1, modulus, 1 << 40, (1 << 40) + 1, 1 << 55)
  for size in 0..=70 {
    fields = [List.filled(size, u8(0)), List.filled(size, u8(255)), noise(size, size)]
    for old_bytes in fields {
      for new_bytes in fields {
        expect corrected(start, old_bytes, new_bytes, following)
          == plain_patch.corrected(start, old_bytes, new_bytes, following)
      }
    }
  }
}

test "short and long fields of varied bytes agree with the plain version" (
  start: Checksum,
  size: u16,
  following: u32,
  seed: u32,
) {
  for field_size in [size % 17, size % 5000] {
    old_bytes = noise(field_size, seed)
    new_bytes = noise(field_size, Int(seed) + 1)
    expect corrected(start, old_bytes, new_bytes, following)
      == plain_patch.corrected(start, old_bytes, new_bytes, following)
  }
}
