// The rules for summing and patching.

import ../checksum_laws
import ../plain
import ../relaysum { Checksum, sum }

// A message can be cut anywhere, and summed in pieces on one thread.
pub proof fn pieces_sum_as_the_whole(bytes: [u8], cut: Size) {
  require cut <= bytes.size
  claim relaysum.empty.extended(bytes[..cut]).extended(bytes[cut..]) == sum(bytes)

  plain.weighted_join(bytes[..cut], bytes[cut..])
}

// Patching a message's checksum gives the changed message's, and patching any other checksum
// doesn't. The two messages are the same outside the field.
pub proof fn patch_is_right_only_if_it_was(
  stored: Checksum,
  before: [u8],
  after: [u8],
  at: Size,
  end: Size,
) {
  require at <= end <= before.size == after.size
  require before[..at] == after[..at], before[end..] == after[end..]
  claim (stored.patched(before[at..end], after[at..end], at, before.size) == sum(after))
    == (stored == sum(before))

  patched = stored.patched(before[at..end], after[at..end], at, before.size)
  checksum_laws.correction_is_right_only_if_it_was(stored, patched, before, after, at, end)
}
