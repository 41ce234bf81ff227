// The messages that travel along the conveyor. Numbers are big-endian.
//
//   bytes 0 to 7    the checksum of everything after it, as `Checksum.bits` gives it
//   bytes 8 and 9   the hop count
//   the rest        the payload, of any size
//
// All that a relay changes is at the front, so it touches ten bytes however long the message is.
// A tagging relay also adds its tag at the end.

pub module

import ./plain
import ./plain_patch
import ./laws
import ./relaysum { Checksum, Sum, modulus }

internal const checksum_size = 8

pub const header_size = checksum_size + 2
pub const max_hops = 65_535

pub data Contents { hops: u16, payload: [u8] }
pub type OpenError = too_short | damaged
pub type RelayError = too_short | too_many_hops

OpenError is Shown {
  fn text(self) -> Text {
    match self {
      :too_short => "the message is shorter than its header"
      :damaged => "the message doesn't match its checksum"
    }
  }
}

RelayError is Shown {
  fn text(self) -> Text {
    match self {
      :too_short => "the message is shorter than its header"
      :too_many_hops => "the message has already made {max_hops} hops"
    }
  }
}

// What it means for a message to pass its check, by the checksum's plain definition.
pub spec fn is_intact(bytes: [u8]) -> Bool {
  bytes.size >= header_size
    and Checksum.from_bits(bytes.load_be64(0)) == plain.sum(bytes[checksum_size..])
}

// A hop where the count doesn't carry, the first sum doesn't wrap and the second is a real one.
spec fn is_ordinary_hop(bytes: [u8]) -> Bool {
  bytes.size >= header_size
    and bytes.load_be16(checksum_size) % 256 < 255
    and Checksum.from_bits(bytes.load_be64(0)) is some(stored)
    and stored.low + 1 < modulus
}

// Whether the header has changed as one hop changes it, in a message of `size` bytes.
pub spec fn is_hop(before: [u8], after: [u8], size: Int) -> Bool {
  if before.size < header_size or after.size < header_size { return false }
  if after.load_be16(checksum_size) != before.load_be16(checksum_size) + 1 { return false }
  stored =
    Checksum.from_bits(before.load_be64(0)) else return after.load_be64(0) == before.load_be64(0)

  Checksum.from_bits(after.load_be64(0)) is some(patched)
    and plain_patch.is_corrected(
      stored,
      patched,
      before[checksum_size..header_size],
      after[checksum_size..header_size],
      size - header_size,
    )
}

// `frame.relay` may not see the payload, so a claim about the whole message needs to cite this.
pub proof fn hop_is_intact_only_if_it_was(before: [u8], after: [u8]) {
  require is_hop(before, after, before.size), after[header_size..] == before[header_size..]
  require before.size <= Size.max_items()  // An importer needs this, as laws.stet explains.
  claim is_intact(after) == is_intact(before)

  stored = Checksum.from_bits(before.load_be64(0)) else return
  patched = Checksum.from_bits(after.load_be64(0)) else return
  (old_covered, covered) = (before[checksum_size..], after[checksum_size..])
  laws.correction_is_right_only_if_it_was(stored, patched, old_covered, covered, 0, 2)
}

// Returns a message that has made no hops.
pub fn seal(payload: [u8]) -> List<u8> {
  claim result.size == header_size + payload.size
  claim result.load_be16(checksum_size) == 0 and result[header_size..] == payload
  claim is_intact(result)
  claim terminates
  claim never panics

  seal_after(0, payload)
}

// Returns the message that sealing a payload, and relaying it `hops` times, would leave.
internal inline fn seal_after(hops: u16, payload: [u8]) -> List<u8> {
  claim result.size == header_size + payload.size
  claim result.load_be16(checksum_size) == hops and result[header_size..] == payload
  claim is_intact(result)

  checksum = plain.sum(hops.be_bytes()).extended(payload)
  var bytes = List<u8>()
  bytes.reserve_exact(header_size + payload.size)
  bytes.put_be64(checksum.bits())
  bytes.put_be16(hops)
  bytes.extend(payload)

  // The message holds that checksum, and then the bytes that it was made from.
  prove bytes.load_be64(0) == checksum.bits()
  proof plain.weighted_join(hops.be_bytes(), payload)
  bytes
}

// Checks a message, which reads all of it. The payload that it returns is borrowed from `bytes`.
pub fn open(bytes: [u8]) -> Contents fails OpenError {
  claim if succeeds {
    result.hops == bytes.load_be16(checksum_size) and result.payload == bytes[header_size..]
  }

  claim succeeds == is_intact(bytes)
  claim (fails :too_short) == (bytes.size < header_size)
  claim terminates
  claim never panics
  claim never allocates

  if bytes.size < header_size { fail :too_short }
  open_summed(bytes, relaysum.empty.extended(bytes[checksum_size..]))
}

// Does what `open` does, for a caller that has summed the bytes after the stored checksum.
internal inline fn open_summed(bytes: [u8], checksum: Checksum) -> Contents fails OpenError {
  proved require bytes.size >= header_size

  if bytes.load_be64(0) != checksum.bits() { fail :damaged }
  Contents { hops: bytes.load_be16(checksum_size), payload: bytes[header_size..] }
}

// Raises the hop count and corrects the checksum, without reading the payload. So it passes on a
// damaged message too, which `open` still refuses.
pub inline fn relay(edit bytes: [u8]) fails RelayError {
  claim is_intact(bytes) == is_intact(old bytes)
  claim if succeeds { is_hop(old bytes, bytes, bytes.size) }
  claim succeeds == (bytes.size >= header_size and (old bytes).load_be16(checksum_size) < max_hops)
  claim (fails :too_short) == (bytes.size < header_size)
  claim if succeeds {
    bytes.load_be16(checksum_size) == (old bytes).load_be16(checksum_size) + 1
      and bytes[header_size..] == (old bytes)[header_size..]
  } else {
    bytes == old bytes
  }

  // However large the payload is, no more hops take the long way.
  claim if is_ordinary_hop(old bytes) { relay_by_patching never called }
  claim terminates
  claim never panics
  claim never allocates

  spec before = bytes
  relay_header(edit bytes, bytes.size)
  proof hop_is_intact_only_if_it_was(before, bytes)
}

// Does what `relay` does, and puts `tag` at the end of the payload. It sums only the tag, carrying
// on from the stored checksum, so a damaged message still fails.
pub fn relay_with_tag(edit bytes: List<u8>, tag: [u8]) fails RelayError {
  claim is_intact(bytes) == is_intact(old bytes)
  claim succeeds
    == ((old bytes).size >= header_size and (old bytes).load_be16(checksum_size) < max_hops)
  claim (fails :too_short) == ((old bytes).size < header_size)
  claim if succeeds {
    bytes.size == (old bytes).size + tag.size
      and bytes.load_be16(checksum_size) == (old bytes).load_be16(checksum_size) + 1
      and bytes[header_size..] == (old bytes)[header_size..] + tag
  } else {
    bytes == old bytes
  }

  claim if succeeds and tag.is_empty() { is_hop(old bytes, bytes, bytes.size) }
  claim terminates
  claim never panics

  relay(edit bytes)
  add_tag(edit bytes, tag)
}

fn add_tag(edit bytes: List<u8>, tag: [u8]) {
  proved require bytes.size >= header_size
  claim bytes.size == (old bytes).size + tag.size
  claim bytes[checksum_size..] == (old bytes)[checksum_size..] + tag
  claim is_intact(bytes) == is_intact(old bytes)
  claim if tag.is_empty() { bytes == old bytes }

  bytes.extend(tag)

  // A stored number that no message could have is left as it is, and so goes on failing.
  stored = Checksum.from_bits(bytes.load_be64(0)) else return
  bytes.store_be64(0, stored.extended(tag).bits())

  spec covered = bytes[checksum_size..]
  proof laws.extension_is_right_only_if_it_was(stored, covered, covered.size - tag.size)
}

// Relays a message of `size` bytes, of which `bytes` may be just the start.
internal inline fn relay_header(edit bytes: [u8], size: Size) fails RelayError {
  proved require bytes.size <= size
  claim succeeds == (bytes.size >= header_size and (old bytes).load_be16(checksum_size) < max_hops)
  claim (fails :too_short) == (bytes.size < header_size)
  claim if succeeds {
    is_hop(old bytes, bytes, size) and bytes[header_size..] == (old bytes)[header_size..]
  } else {
    bytes == old bytes
  }

  // Nearly always, only the hop count's last byte goes up. That adds 1 to the first sum, and 1 to
  // the second for each byte from there to the end.
  if bytes.size >= header_size {
    last_hop_byte = bytes[header_size - 1]
    stored_high = bytes.load_be32(0)
    high = stored_high + (size - (header_size - 1))
    low = bytes.load_be32(4)

    // The stored sum has to be a real one. Testing `high` first nearly always settles that too.
    if last_hop_byte < 255 and low < modulus - 1 and (high < modulus or stored_high < modulus) {
      spec stored = Checksum { low: Sum(low), high: Sum(stored_high) }
      prove Checksum.from_bits(bytes.load_be64(0)) == stored
      bytes.store_be32(0, u32(if high < modulus { high } else { high % modulus }))
      bytes.store_be32(4, low + 1)
      bytes[header_size - 1] = last_hop_byte + 1

      // The stores have made just the change that a hop makes.
      prove Checksum.from_bits(bytes.load_be64(0)) == laws.raised(stored, size - (header_size - 1))
      return
    }
  }

  relay_by_patching(edit bytes, size)
}

// Does what `relay_header` does, for any header.
fn relay_by_patching(edit bytes: [u8], size: Size) fails RelayError {
  proved require bytes.size <= size
  claim succeeds == (bytes.size >= header_size and (old bytes).load_be16(checksum_size) < max_hops)
  claim (fails :too_short) == (bytes.size < header_size)
  claim if succeeds {
    is_hop(old bytes, bytes, size) and bytes[header_size..] == (old bytes)[header_size..]
  } else {
    bytes == old bytes
  }

  claim never panics
  claim never allocates

  if bytes.size < header_size { fail :too_short }
  hops = bytes.load_be16(checksum_size)
  if hops == max_hops { fail :too_many_hops }

  stored = Checksum.from_bits(bytes.load_be64(0))
  bytes.store_be16(checksum_size, hops + 1)

  // A stored number that no message could have is left as it is, and so goes on failing.
  checksum = stored else return
  patched =
    plain_patch.corrected(checksum, hops.be_bytes(), (hops + 1).be_bytes(), size - header_size)
  bytes.store_be64(0, patched.bits())
}
