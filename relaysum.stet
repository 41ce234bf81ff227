// A Fletcher-style checksum that a relay can correct without rereading the message.
//
// It guards against accidental damage only. Anyone can forge it.

pub module

import ./deferred
import ./patch
import ./plain
import ./plain_patch

// The largest prime that fits in 32 bits. Each byte of a message that's shorter than this has a
// weight of its own in the second sum.
pub const modulus = 4_294_967_291

pub type Sum = u32 where it < modulus

// `low` is 1 plus the sum of the bytes. `high` is the sum of the values that `low` had after each
// byte, so an earlier byte counts more times. Both are taken modulo `modulus`.
pub data Checksum { low: Sum, high: Sum }

// The checksum of no bytes. Starting at 1 makes zeros count, so that a dead line, which reads as
// all zeros, doesn't look like an intact message.
pub const empty: Checksum = Checksum { low: 1, high: 0 }

// A long message is summed on all the cores. `empty.extended(bytes)` gives the same answer without
// starting a thread or allocating.
pub inline fn sum(bytes: [u8]) -> Checksum {
  claim same as plain.sum
  claim terminates
  claim never panics

  deferred.extended_on_cores(empty, bytes)
}

// Returns the checksum of the bytes so far followed by these, for a message that comes in pieces.
pub inline fn Checksum.extended(self, bytes: [u8]) -> Checksum {
  claim result == plain.extended(self, bytes)
  claim terminates
  claim never panics
  claim never allocates

  deferred.extended(self, bytes)
}

// Returns the checksum of a message of `message_size` bytes, once the field that starts at `at` has
// changed from `old_bytes` to `new_bytes`. The time depends only on the field's size.
//
// Pass the bytes that the field really held, and not the ones that it should have held. Then a
// checksum that was wrong stays wrong.
pub inline fn Checksum.patched(
  self,
  old_bytes: [u8],
  new_bytes: [u8],
  at: Size,
  message_size: Size,
) -> Checksum {
  require new_bytes.size == old_bytes.size, at + old_bytes.size <= message_size
  claim plain_patch.is_corrected(
    self,
    result,
    old_bytes,
    new_bytes,
    message_size - at - old_bytes.size,
  )

  // Every field goes to patch.stet, whose claim keeps a short one on the fast path.
  claim patch.corrected returned result
  claim terminates
  claim never panics
  claim never allocates

  patch.corrected(self, old_bytes, new_bytes, message_size - at - old_bytes.size)
}

// Returns the checksum as one number to store or send, with `high` in its upper half.
pub fn Checksum.bits(self) -> u64 {
  claim Checksum.from_bits(result) == self

  u64(@high) * (1 << 32) + @low
}

// Returns none if either half is too large to be a sum, which means that the number is damaged.
// Reducing such a half instead could turn a failing message into a passing one.
pub fn Checksum.from_bits(bits: u64) -> Checksum? {
  claim if result is some(checksum) { checksum.high * (1 << 32) + checksum.low == bits }

  Checksum { low: try Sum.of(bits % (1 << 32)), high: try Sum.of(bits / (1 << 32)) }
}
