// Corrects a checksum for a changed field, from the field's bytes and how many bytes follow it.
//
// This is the plain version. patch.stet is proved to give the same answers.

import ./plain { weighted, weighted_join }
import ./relaysum { Checksum, Sum, modulus }

// A longer field is corrected a piece at a time, so that the changes to the sums can't overflow.
pub const max_piece = 1 << 16

// Whether each sum has moved by exactly what the field's change adds to it.
pub spec fn is_corrected(
  before: Checksum,
  after: Checksum,
  old_bytes: [u8],
  new_bytes: [u8],
  following: Int,
) -> Bool {
  low_change = new_bytes.sum() - old_bytes.sum()
  high_change = weighted(new_bytes) - weighted(old_bytes) + low_change * following
  after.low == (before.low + low_change).floor_mod(modulus)
    and after.high == (before.high + high_change).floor_mod(modulus)
}

// Correcting for a field's front, and then for its next piece, corrects for both.
pub proof fn corrections_join(
  start: Checksum,
  middle: Checksum,
  last: Checksum,
  old_bytes: [u8],
  new_bytes: [u8],
  at: Int,
  end: Int,
  rest: Int,
) {
  require 0 <= at <= end <= old_bytes.size == new_bytes.size
  require is_corrected(start, middle, old_bytes[..at], new_bytes[..at], rest + end - at)
  require is_corrected(middle, last, old_bytes[at..end], new_bytes[at..end], rest)
  claim is_corrected(start, last, old_bytes[..end], new_bytes[..end], rest)

  weighted_join(old_bytes[..at], old_bytes[at..end])
  weighted_join(new_bytes[..at], new_bytes[at..end])
}

pub inline fn corrected(
  start: Checksum,
  old_bytes: [u8],
  new_bytes: [u8],
  following: Size,
) -> Checksum {
  require new_bytes.size == old_bytes.size
  claim is_corrected(start, result, old_bytes, new_bytes, following)

  if old_bytes.size <= max_piece {
    corrected_piece(start, old_bytes, new_bytes, following)
  } else {
    corrected_in_pieces(start, old_bytes, new_bytes, following)
  }
}

fn corrected_in_pieces(
  start: Checksum,
  old_bytes: [u8],
  new_bytes: [u8],
  following: Size,
) -> Checksum {
  proved require new_bytes.size == old_bytes.size
  claim is_corrected(start, result, old_bytes, new_bytes, following)

  var checksum = start, at = 0
  while at < old_bytes.size {
    // The checksum is right for a field that ends where the pieces so far do.
    invariant is_corrected(
      start,
      checksum,
      old_bytes[..at],
      new_bytes[..at],
      following + old_bytes.size - at,
    )

    end = min(at + max_piece, old_bytes.size)
    rest = following + old_bytes.size - end
    next = corrected_piece(checksum, old_bytes[at..end], new_bytes[at..end], rest)
    proof corrections_join(start, checksum, next, old_bytes, new_bytes, at, end, rest)
    (checksum, at) = (next, end)
  }

  checksum
}

inline fn corrected_piece(
  start: Checksum,
  old_bytes: [u8],
  new_bytes: [u8],
  following: Int,
) -> Checksum {
  proved require new_bytes.size == old_bytes.size <= max_piece, following >= 0
  claim is_corrected(start, result, old_bytes, new_bytes, following)

  var low_change = 0, high_change = 0
  for i in 0..old_bytes.size {
    invariant low_change == new_bytes[..i].sum() - old_bytes[..i].sum()
    invariant high_change == weighted(new_bytes[..i]) - weighted(old_bytes[..i])
    invariant low_change.abs() <= 255 * i and high_change.abs() <= 255 * max_piece * i

    low_change += Int(new_bytes[i]) - Int(old_bytes[i])
    high_change += low_change
  }

  // Each byte after the field adds the first sum to the second once more.
  high_change += low_change * (following % modulus)
  Checksum { low: moved(start.low, low_change), high: moved(start.high, high_change) }
}

inline fn moved(sum: Sum, change: Int) -> Sum { Sum((Int(sum) + change).floor_mod(modulus)) }
