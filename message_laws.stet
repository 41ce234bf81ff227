// What a hop does to a message, in the terms that claims use. Only proofs use this.

part of message

// Why a relay refuses these bytes, or none if it doesn't.
spec fn hop_refusal(bytes: [u8]) -> RelayError? {
  if bytes.size < header_size { return :too_short }
  if bytes.load_be16(checksum_size) < max_hops { none } else { :too_many_hops }
}

// A hop that has to take the fast path: the count's last byte doesn't carry, the first sum doesn't
// wrap and both stored sums are real ones.
spec fn is_ordinary_hop(bytes: [u8]) -> Bool {
  bytes.size >= header_size
    and bytes.load_be16(checksum_size) % 256 < 255
    and Checksum.from_bits(bytes.load_be64(0)) is some(stored)
    and stored.low + 1 < modulus
}

// A checksum once a byte has gone up by 1, where `distance` counts that byte and those after it.
spec fn raised(checksum: Checksum, distance: Size) -> Checksum {
  Checksum {
    low: Sum((checksum.low + 1) % modulus),
    high: Sum((checksum.high + distance) % modulus),
  }
}

// Whether the header has changed as one hop changes it, in a message of `size` bytes.
pub spec fn is_hop(before: [u8], after: [u8], size: Int) -> Bool {
  if before.size < header_size or after.size < header_size { return false }
  if after.load_be16(checksum_size) != before.load_be16(checksum_size) + 1 { return false }
  stored =
    Checksum.from_bits(before.load_be64(0)) else return after.load_be64(0) == before.load_be64(0)

  Checksum.from_bits(after.load_be64(0)) is some(patched)
    and plain_patch.is_corrected(
      stored,
      patched,
      before[checksum_size..header_size],
      after[checksum_size..header_size],
      size - header_size,
    )
}

// `frame.relay` may not see the payload, so a claim about the whole message needs to cite this.
pub proof fn hop_is_intact_only_if_it_was(before: [u8], after: [u8]) {
  require is_hop(before, after, before.size), after[header_size..] == before[header_size..]
  require before.size <= Size.max_items()  // An importer needs this, as checksum_laws.stet says.
  claim is_intact(after) == is_intact(before)

  stored = Checksum.from_bits(before.load_be64(0)) else return
  patched = Checksum.from_bits(after.load_be64(0)) else return
  (old_covered, covered) = (before[checksum_size..], after[checksum_size..])
  checksum_laws.correction_is_right_only_if_it_was(stored, patched, old_covered, covered, 0, 2)
}
