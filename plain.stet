// The definition of the checksum, written to be obviously right and not to be fast.

import ./relaysum { Checksum, Sum, modulus }

// Reduces both sums after every byte.
pub fn extended(start: Checksum, bytes: [u8]) -> Checksum {
  claim result.low == (start.low + bytes.sum()) % modulus
  claim result.high == (start.high + start.low * bytes.size + weighted(bytes)) % modulus
  claim never panics

  var low = Int(start.low), high = Int(start.high)
  for at, byte in bytes {
    // Reducing as we go gives the remainders of the exact sums so far.
    invariant low == (start.low + bytes[..at].sum()) % modulus

    // The first sum's starting value has been added to the second once for each byte.
    invariant high == (start.high + start.low * at + weighted(bytes[..at])) % modulus

    low = (low + byte) % modulus
    high = (high + low) % modulus
  }

  Checksum { low: Sum(low), high: Sum(high) }
}

pub fn sum(bytes: [u8]) -> Checksum { extended(Checksum { low: 1, high: 0 }, bytes) }

// The sum of the bytes, where the last counts once, the one before it twice, and so on.
pub spec fn weighted(bytes: [u8]) -> Int {
  claim result >= 0

  if bytes.size == 0 { 0 } else { weighted(bytes[..bytes.size - 1]) + bytes.sum() }
}

pub proof fn weighted_join(front: [u8], back: [u8]) {
  claim weighted(front + back) == weighted(front) + front.sum() * back.size + weighted(back)

  if back.size > 0 { weighted_join(front, back[..back.size - 1]) }
}

// What a field and the bytes on each side of it add to the two sums.
pub proof fn split_in_three(bytes: [u8], at: Int, end: Int) {
  require 0 <= at <= end <= bytes.size
  claim bytes.sum() == bytes[..at].sum() + bytes[at..end].sum() + bytes[end..].sum()
  claim weighted(bytes)
    == weighted(bytes[..at])
      + bytes[..at].sum() * (bytes.size - at)
      + weighted(bytes[at..end])
      + bytes[at..end].sum() * (bytes.size - end)
      + weighted(bytes[end..])

  // Split off what's before the field.
  weighted_join(bytes[..at], bytes[at..])

  // Then split off what's after it.
  weighted_join(bytes[at..end], bytes[end..])
}
