// The package's rules as a caller meets them. These make only calls that a caller can make, so
// they'd notice if a later change took the public functions away from what laws.stet is about.

import ./frame
import ./laws
import ./message { checksum_size, header_size, is_intact, max_hops }
import ./plain
import ./relaysum { Checksum, modulus, sum }

// A message can be cut anywhere, and summed in pieces on one thread.
pub proof fn pieces_sum_as_the_whole(bytes: [u8], cut: Size) {
  require cut <= bytes.size
  claim relaysum.empty.extended(bytes[..cut]).extended(bytes[cut..]) == sum(bytes)

  plain.weighted_join(bytes[..cut], bytes[cut..])
}

// Patching a message's checksum gives the changed message's, and patching any other checksum
// doesn't. The two messages are the same outside the field.
pub proof fn patch_is_right_only_if_it_was(
  stored: Checksum,
  before: [u8],
  after: [u8],
  at: Size,
  end: Size,
) {
  require at <= end <= before.size == after.size
  require before[..at] == after[..at], before[end..] == after[end..]
  claim (stored.patched(before[at..end], after[at..end], at, before.size) == sum(after))
    == (stored == sum(before))

  patched = stored.patched(before[at..end], after[at..end], at, before.size)
  laws.correction_is_right_only_if_it_was(stored, patched, before, after, at, end)
}

// No good message is lost or altered on the way, and every hop is counted.
pub fn arrives_as_sent(payload: [u8], relay_count: u16) -> Bool {
  claim succeeds and result

  var bytes = message.seal(payload)
  for hops in 0..Int(relay_count) {
    invariant is_intact(bytes)
      and bytes.load_be16(checksum_size) == hops
      and bytes[header_size..] == payload

    message.relay(edit bytes)
  }

  contents = message.open(bytes)
  contents.hops == relay_count and contents.payload == payload
}

// No number of relays makes a failing message pass.
pub fn is_refused_after(edit bytes: [u8], relay_count: Size) -> Bool {
  claim result == not is_intact(old bytes)

  for _ in 0..relay_count {
    message.relay(edit bytes) catch _ {}
  }

  _ = message.open(bytes) catch _ { return true }
  false
}

// Any mix of plain and tagging relays delivers the payload and then every tag, in order. The
// route has each relay's tag, or none for a plain relay.
pub fn arrives_with_every_tag(payload: [u8], route: [List<u8>?]) -> Bool {
  require route.size <= 65_535
  claim succeeds and result

  var bytes = message.seal(payload), expected = copy payload
  for hops, stop in route {
    invariant is_intact(bytes)
      and bytes.load_be16(checksum_size) == hops
      and bytes[header_size..] == expected

    if stop is some(tag) {
      message.relay_with_tag(edit bytes, tag)
      expected.extend(tag)
    } else {
      message.relay(edit bytes)
    }
  }

  contents = message.open(bytes)
  contents.hops == route.size and contents.payload == expected
}

// Tagging leaves the very bytes that sealing the tag with the payload, and relaying that, would.
pub fn tags_as_if_sealed_together(payload: [u8], tag: [u8]) -> Bool {
  claim succeeds and result

  var tagged = message.seal(payload), together = message.seal(payload + tag)
  message.relay_with_tag(edit tagged, tag)
  message.relay(edit together)
  prove tagged[checksum_size..] == together[checksum_size..]
  prove tagged.load_be64(0) == together.load_be64(0)
  tagged == together
}

// With an empty tag, a tagging relay leaves what a plain one does, even in a damaged message.
pub fn empty_tag_relays_plainly(bytes: [u8]) -> Bool {
  claim result

  var tagged = copy bytes, relayed = copy bytes
  message.relay_with_tag(edit tagged, []) catch _ {
    message.relay(edit relayed) catch _ { return tagged == relayed }
    return false
  }

  message.relay(edit relayed) catch _ { return false }
  proof hop_has_one_result(bytes, tagged[..header_size], relayed)
  tagged == relayed
}

// One changed byte makes a message fail, even in its hop count or in the checksum itself.
pub proof fn changed_byte_fails(bytes: [u8], at: Size, wrong: u8) {
  require is_intact(bytes), at < bytes.size, wrong != bytes[at]
  claim not is_intact(bytes.with_item_at(at, wrong))
}

// So does a swap of two different bytes, wherever they are, if they're less than the modulus apart.
pub proof fn swap_fails(bytes: [u8], first: Size, second: Size) {
  require is_intact(bytes), first < second < bytes.size, second - first < modulus
  require bytes[first] != bytes[second]

  spec swapped = bytes.with_item_at(first, bytes[second]).with_item_at(second, bytes[first])
  claim not is_intact(swapped)

  if first >= checksum_size {
    laws.swap_is_noticed(bytes[checksum_size..], first - checksum_size, second - checksum_size)
  } else if second < checksum_size {
    prove swapped.load_be64(0) != bytes.load_be64(0)
  } else {
    // The first sum changes, and the stored one either doesn't or changes by another amount.
    prove swapped[checksum_size..]
      == bytes[checksum_size..].with_item_at(second - checksum_size, bytes[first])
    prove swapped[checksum_size..].sum()
      == bytes[checksum_size..].sum() + bytes[first] - bytes[second]
  }
}

// So does any damage to two bytes, in a message of up to `modulus` bytes. Three can go unnoticed.
pub proof fn two_changed_bytes_fail(bytes: [u8], first: Size, a: u8, second: Size, b: u8) {
  require is_intact(bytes), first < second < bytes.size <= modulus
  require a != bytes[first], b != bytes[second]

  spec damaged = bytes.with_item_at(first, a).with_item_at(second, b)
  claim not is_intact(damaged)

  spec covered = bytes[checksum_size..]
  if first >= checksum_size {
    laws.two_changed_bytes_are_noticed(covered, first - checksum_size, a, second - checksum_size, b)
  } else if second < checksum_size {
    // The stored checksum changes, and the bytes that it covers don't.
    prove damaged.load_be64(0) != bytes.load_be64(0)
  } else {
    // Both sums change, and only one of the stored ones does.
    prove damaged[checksum_size..] == covered.with_item_at(second - checksum_size, b)
    laws.changed_byte_moves_both_sums(covered, second - checksum_size, b)
  }
}

// Relaying a frame by its first 24 bytes, or more, leaves the same message as relaying it whole.
pub fn frame_relays_as_its_message(edit bytes: [u8], edit whole: [u8], given: Size) -> Bool {
  proved require frame.has_good_lead(bytes) and bytes.load_be32(2) == whole.size
  require bytes[14..] == whole, 24 <= given <= bytes.size
  claim result

  spec before = whole
  _ = frame.relay(edit bytes[..given]) catch _ {
    message.relay(edit whole) catch _ { return bytes[14..] == whole }
    return false
  }

  message.relay(edit whole) catch _ { return false }
  proof hop_has_one_result(before, bytes[14..24], whole)
  bytes[14..] == whole
}

proof fn hop_has_one_result(before: [u8], header: [u8], whole: [u8]) {
  require message.is_hop(before, whole, before.size), header.size == header_size
  require message.is_hop(before[..header_size], header, before.size)
  claim header == whole[..header_size]

  prove header.load_be64(0) == whole.load_be64(0)
}
