// The package's laws. This file has no "pub module" line, so the package's users can't import it.
//
// The laws sum with plain.stet, which is the checksum's definition.

import ./plain
import ./relaysum { Checksum }

// Patching a message's checksum gives the changed message's, and patching any other checksum
// doesn't. The two messages are the same outside the field.
pub proof fn patch_is_right_only_if_it_was(
  stored: Checksum,
  before: [u8],
  after: [u8],
  at: Size,
  end: Size,
) {
  require at <= end <= before.size == after.size
  require before[..at] == after[..at], before[end..] == after[end..]
  claim (stored.patched(before[at..end], after[at..end], at, before.size) == plain.sum(after))
    == (stored == plain.sum(before))

  plain.split_in_three(before, at, end)
  plain.split_in_three(after, at, end)
}
