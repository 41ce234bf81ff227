// The checksum's laws. This file has no "pub module" line, so the package's users can't import it.
//
// The laws sum with plain.stet, which is the checksum's definition. proved/ states them again
// for the functions that a caller uses.
//
// A law that sums bytes requires that a real list could hold them. The prover infers that here, but
// not when it proves the law again for an importer, whose release would then fail.

import ./plain { weighted }
import ./plain_patch { is_corrected }
import ./relaysum { Checksum, modulus }

// Correcting a message's checksum gives the changed message's, and correcting any other checksum
// doesn't. The two messages are the same outside the field.
pub proof fn correction_is_right_only_if_it_was(
  stored: Checksum,
  corrected: Checksum,
  before: [u8],
  after: [u8],
  at: Size,
  end: Size,
) {
  require at <= end <= before.size == after.size, before.size <= Size.max_items()
  require before[..at] == after[..at], before[end..] == after[end..]
  require is_corrected(stored, corrected, before[at..end], after[at..end], before.size - end)
  claim (corrected == plain.sum(after)) == (stored == plain.sum(before))

  plain.split_in_three(before, at, end)
  plain.split_in_three(after, at, end)
}

// The same law, for bytes that are added at the end.
pub proof fn extension_is_right_only_if_it_was(stored: Checksum, bytes: [u8], cut: Size) {
  require cut <= bytes.size <= Size.max_items()
  claim (plain.extended(stored, bytes[cut..]) == plain.sum(bytes))
    == (stored == plain.sum(bytes[..cut]))

  plain.weighted_join(bytes[..cut], bytes[cut..])
}

// Position matters: it shows when two different bytes change places, if they're less than the
// modulus apart.
pub proof fn swap_is_noticed(bytes: [u8], first: Size, second: Size) {
  require first < second < bytes.size <= Size.max_items()
  require second - first < modulus, bytes[first] != bytes[second]
  claim plain.sum(bytes.with_item_at(first, bytes[second]).with_item_at(second, bytes[first]))
    != plain.sum(bytes)

  weighted_with_item(bytes, first, bytes[second])
  weighted_with_item(bytes.with_item_at(first, bytes[second]), second, bytes[first])
  modulus_has_no_small_factor((Int(bytes[first]) - bytes[second]).abs(), second - first)
}

// So does any damage to two bytes that are that close.
pub proof fn two_changed_bytes_are_noticed(bytes: [u8], first: Size, a: u8, second: Size, b: u8) {
  require first < second < bytes.size <= Size.max_items()
  require second - first < modulus, a != bytes[first]
  claim plain.sum(bytes.with_item_at(first, a).with_item_at(second, b)) != plain.sum(bytes)

  // The first sum only misses it if one byte has gained just what the other lost.
  if a + b == bytes[first] + bytes[second] {
    weighted_with_item(bytes, first, a)
    weighted_with_item(bytes.with_item_at(first, a), second, b)
    modulus_has_no_small_factor((Int(a) - bytes[first]).abs(), second - first)
  }
}

// One changed byte moves both sums, so damage to just one of the stored sums can't hide it.
pub proof fn changed_byte_moves_both_sums(bytes: [u8], at: Size, wrong: u8) {
  require at < bytes.size < modulus, wrong != bytes[at]
  claim plain.sum(bytes.with_item_at(at, wrong)).low != plain.sum(bytes).low
  claim plain.sum(bytes.with_item_at(at, wrong)).high != plain.sum(bytes).high

  weighted_with_item(bytes, at, wrong)
  modulus_has_no_small_factor((Int(wrong) - bytes[at]).abs(), bytes.size - at)
}

proof fn weighted_with_item(bytes: [u8], at: Int, byte: u8) {
  require 0 <= at < bytes.size
  claim weighted(bytes.with_item_at(at, byte))
    == weighted(bytes) + (byte - bytes[at]) * (bytes.size - at)
}

proof fn modulus_has_no_small_factor(difference: Int, distance: Int) {
  require 1 <= difference <= 255, 1 <= distance < modulus
  claim difference * distance % modulus != 0 by { cases difference }
}
