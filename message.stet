// The messages that travel along the conveyor. Numbers are big-endian.
//
//   bytes 0 to 7    the checksum of everything after it, as `Checksum.bits` gives it
//   bytes 8 and 9   the hop count
//   the rest        the payload, of any size
//
// All that a relay changes is at the front, so it touches ten bytes however long the message is.
// A tagging relay also adds its tag at the end.
//
// This file has the four public calls. The rest is in parts, and not in modules of their own, since
// importers cite some of it as `message.is_hop` and the like.

pub module

part message_hop, message_internal, message_laws

import ./plain
import ./plain_patch
import ./checksum_laws
import ./relaysum { Checksum, Sum, modulus }

internal const checksum_size = 8

pub const header_size = checksum_size + 2
pub const max_hops = 65_535

pub data Contents { hops: u16, payload: [u8] }
pub type OpenError = too_short | damaged
pub type RelayError = too_short | too_many_hops

OpenError is Shown {
  fn text(self) -> Text {
    match self {
      :too_short => "the message is shorter than its header"
      :damaged => "the message doesn't match its checksum"
    }
  }
}

RelayError is Shown {
  fn text(self) -> Text {
    match self {
      :too_short => "the message is shorter than its header"
      :too_many_hops => "the message has already made {max_hops} hops"
    }
  }
}

// What it means for a message to pass its check, by the checksum's plain definition.
pub spec fn is_intact(bytes: [u8]) -> Bool {
  bytes.size >= header_size
    and Checksum.from_bits(bytes.load_be64(0)) == plain.sum(bytes[checksum_size..])
}

// Returns a message that has made no hops.
pub fn seal(payload: [u8]) -> List<u8> {
  claim result.size == header_size + payload.size
  claim result.load_be16(checksum_size) == 0 and result[header_size..] == payload
  claim is_intact(result)
  claim terminates
  claim never panics

  seal_after(0, payload)
}

// Checks a message, which reads all of it. The payload that it returns is borrowed from `bytes`.
pub fn open(bytes: [u8]) -> Contents fails OpenError {
  claim if succeeds {
    result.hops == bytes.load_be16(checksum_size) and result.payload == bytes[header_size..]
  }

  claim succeeds == is_intact(bytes)
  claim (fails :too_short) == (bytes.size < header_size)
  claim terminates
  claim never panics
  claim never allocates

  if bytes.size < header_size { fail :too_short }
  open_summed(bytes, relaysum.empty.extended(bytes[checksum_size..]))
}

// Raises the hop count and corrects the checksum, without reading the payload. So it passes on a
// damaged message too, which `open` still refuses. It refuses only a message that has no whole
// header or has made `max_hops` hops.
pub inline fn relay(edit bytes: [u8]) fails RelayError {
  claim is_intact(bytes) == is_intact(old bytes)
  claim if succeeds { is_hop(old bytes, bytes, bytes.size) }
  claim if hop_refusal(old bytes) is some(reason) { fails reason } else { succeeds }
  claim if succeeds {
    bytes.load_be16(checksum_size) == (old bytes).load_be16(checksum_size) + 1
      and bytes[header_size..] == (old bytes)[header_size..]
  } else {
    bytes == old bytes
  }

  // An ordinary hop takes the fast path, however large the payload is.
  claim if is_ordinary_hop(old bytes) { relay_by_patching never called }
  claim terminates
  claim never panics
  claim never allocates

  spec before = bytes
  relay_header(edit bytes, bytes.size)
  proof hop_is_intact_only_if_it_was(before, bytes)
}

// Does what `relay` does, and puts `tag` at the end of the payload. It sums only the tag, carrying
// on from the stored checksum, so a damaged message still fails.
pub fn relay_with_tag(edit bytes: List<u8>, tag: [u8]) fails RelayError {
  claim is_intact(bytes) == is_intact(old bytes)
  claim if hop_refusal(old bytes) is some(reason) { fails reason } else { succeeds }
  claim if succeeds {
    bytes.size == (old bytes).size + tag.size
      and bytes.load_be16(checksum_size) == (old bytes).load_be16(checksum_size) + 1
      and bytes[header_size..] == (old bytes)[header_size..] + tag
  } else {
    bytes == old bytes
  }

  claim if succeeds and tag.is_empty() { is_hop(old bytes, bytes, bytes.size) }
  claim terminates
  claim never panics

  relay(edit bytes)
  add_tag(edit bytes, tag)
}

fn add_tag(edit bytes: List<u8>, tag: [u8]) {
  proved require bytes.size >= header_size
  claim bytes.size == (old bytes).size + tag.size
  claim bytes[checksum_size..] == (old bytes)[checksum_size..] + tag
  claim is_intact(bytes) == is_intact(old bytes)
  claim if tag.is_empty() { bytes == old bytes }

  bytes.extend(tag)

  // A stored number that no message could have is left as it is, and so goes on failing.
  stored = Checksum.from_bits(bytes.load_be64(0)) else return
  bytes.store_be64(0, stored.extended(tag).bits())

  spec covered = bytes[checksum_size..]
  proof checksum_laws.extension_is_right_only_if_it_was(stored, covered, covered.size - tag.size)
}
