// The definition of the checksum, written to be obviously right and not to be fast.

import ./relaysum { Checksum, Sum, modulus }

// Reduces both sums after every byte.
pub fn extended(start: Checksum, bytes: [u8]) -> Checksum {
  var low = Int(start.low), high = Int(start.high)
  for byte in bytes {
    low = (low + byte) % modulus
    high = (high + low) % modulus
  }

  Checksum { low: Sum(low), high: Sum(high) }
}

pub fn sum(bytes: [u8]) -> Checksum { extended(Checksum { low: 1, high: 0 }, bytes) }
