// Corrects a checksum for a changed field, as plain_patch.stet does, but without a loop over the
// bytes. Where fields vary in size, the end of such a loop is mispredicted on nearly every call.

import ./dots
import ./parts
import ./plain { weighted }
import ./plain_patch { is_corrected }
import ./relaysum { Checksum, Sum, modulus }
import ./rows

const part_size = 4
const max_short = parts.count * part_size

type Weight = i16 where 0 <= it <= max_short
type Difference = i16 where -255 <= it <= 255

// For each size of a short field, what its bytes weigh in the second sum and in the first.
const high_weights: List<Weight> = parts.weights(part_size).map(weight => Weight(weight))
const low_weights: List<Weight> = high_weights.map(weight => min(weight, 1))

// A multiple of the modulus that's larger than any change, so that adding it leaves none negative.
const bias = modulus << 29

// How much the two sums of a field, or of one stretch of it, have changed.
data Change {
  low: Int where -(1 << 20) <= it <= 1 << 20,
  high: Int where -(1 << 31) <= it <= 1 << 31,
}

// Whether this is exactly how a field's own two sums have changed.
spec fn is_change(change: Change, old_bytes: [u8], new_bytes: [u8]) -> Bool {
  change.low == new_bytes.sum() - old_bytes.sum()
    and change.high == weighted(new_bytes) - weighted(old_bytes)
}

pub inline fn corrected(
  start: Checksum,
  old_bytes: [u8],
  new_bytes: [u8],
  following: Size,
) -> Checksum {
  require new_bytes.size == old_bytes.size
  claim is_corrected(start, result, old_bytes, new_bytes, following)
  claim same as plain_patch.corrected

  // A short field takes the fast path, which has no loop, however many bytes follow it.
  claim if 1 <= old_bytes.size <= 16 { corrected_in_stretches never called }

  if 1 <= old_bytes.size <= max_short {
    change = if old_bytes.size < part_size {
      tiny_change(old_bytes, new_bytes)
    } else {
      short_change(old_bytes, new_bytes)
    }

    moved(start, change, following)
  } else {
    corrected_in_stretches(start, old_bytes, new_bytes, following)
  }
}

fn corrected_in_stretches(
  start: Checksum,
  old_bytes: [u8],
  new_bytes: [u8],
  following: Size,
) -> Checksum {
  require new_bytes.size == old_bytes.size
  claim is_corrected(start, result, old_bytes, new_bytes, following)

  var checksum = start
  spec var done = 0
  for at in 0..old_bytes.size by rows.max_stretch {
    // The checksum is right for a field that ends where the stretches so far do.
    invariant is_corrected(
      start,
      checksum,
      old_bytes[..done],
      new_bytes[..done],
      following + old_bytes.size - done,
    )

    end = min(at + rows.max_stretch, old_bytes.size)
    before = rows.stretch_totals(old_bytes[at..end])
    after = rows.stretch_totals(new_bytes[at..end])
    change = Change {
      low: Int(after.low) - Int(before.low),
      high: Int(after.high) - Int(before.high),
    }

    rest = following + old_bytes.size - end
    next = moved(checksum, change, rest)
    proof plain_patch.corrections_join(start, checksum, next, old_bytes, new_bytes, at, end, rest)
    checksum = next
    spec done = end
  }

  checksum
}

// For one to three bytes, where the first, the middle and the last may be the same byte.
inline fn tiny_change(old_bytes: [u8], new_bytes: [u8]) -> Change {
  require 1 <= old_bytes.size <= 3, new_bytes.size == old_bytes.size
  claim is_change(result, old_bytes, new_bytes)

  size = old_bytes.size
  first = Int(new_bytes[0]) - Int(old_bytes[0])
  middle = (Int(new_bytes[size / 2]) - Int(old_bytes[size / 2])) * Int(size == 3)
  last = (Int(new_bytes[size - 1]) - Int(old_bytes[size - 1])) * Int(size > 1)
  Change { low: first + middle + last, high: first * size + middle * 2 + last }
}

inline fn short_change(old_bytes: [u8], new_bytes: [u8]) -> Change {
  require part_size <= old_bytes.size <= max_short, new_bytes.size == old_bytes.size
  claim is_change(result, old_bytes, new_bytes)

  before = parts.gathered<part_size>(old_bytes)
  after = parts.gathered<part_size>(new_bytes)
  var differences: [Difference; max_short] = [0; max_short]
  for k in 0..max_short { differences[k] = i16(after[k]) - i16(before[k]) }

  row = old_bytes.size * max_short
  proof parts.counts_each_byte_once(before, high_weights[row..], old_bytes, part_size)
  proof parts.counts_each_byte_once(after, high_weights[row..], new_bytes, part_size)

  // The differences' dot product is the difference of the two fields' own.
  prove every k in 0..max_short { low_weights[row + k] == min(high_weights[row + k], 1) }
  prove every n in 0..=max_short {
    dotted(differences, high_weights[row..], n)
      == dots.weighed(after, high_weights[row..], n) - dots.weighed(before, high_weights[row..], n)
  }

  prove every n in 0..=max_short {
    dotted(differences, low_weights[row..], n)
      == dots.counted(after, high_weights[row..], n) - dots.counted(before, high_weights[row..], n)
  }

  Change { low: dot(differences, low_weights[row..]), high: dot(differences, high_weights[row..]) }
}

// The dot product of the first `count` items.
spec fn dotted(differences: [Int], weights: [Int], count: Int) -> Int {
  require 0 <= count <= differences.size, count <= weights.size

  if count == 0 { return 0 }
  dotted(differences, weights, count - 1) + differences[count - 1] * weights[count - 1]
}

inline fn dot(differences: [Difference; max_short], weights: [Weight]) -> Int {
  require weights.size >= max_short
  claim result == dotted(differences, weights, max_short)

  var sum: i32 = 0
  for k in 0..max_short { sum += i32(differences[k]) * i32(weights[k]) }
  sum
}

inline fn moved(start: Checksum, change: Change, following: Int) -> Checksum {
  require following >= 0
  claim result.low == (start.low + change.low).floor_mod(modulus)
  claim result.high == (start.high + change.high + change.low * following).floor_mod(modulus)

  low = Int(start.low) + change.low

  // Each byte after the field adds the first sum to the second once more.
  high = Int(start.high) + change.high + change.low * (following % modulus)

  // The first sum moves so little that it seldom needs reducing.
  Checksum { low: if 0 <= low < modulus { Sum(low) } else { reduced(low) }, high: reduced(high) }
}

inline fn reduced(sum: Int) -> Sum {
  require -bias <= sum <= bias

  Sum(u64(sum + bias) % modulus)
}
