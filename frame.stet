// Frames, which say where a message starts and ends in a stream of bytes. Numbers are big-endian.
//
//   bytes 0 and 1    C3 5A
//   bytes 2 to 5     the message's size
//   bytes 6 to 13    the checksum of those six bytes, as `Checksum.bits` gives it
//   the rest         the message
//
// The first 14 bytes are the lead.
//
// Claims about frames write the format's numbers out: 10 for a message's header, 14 for the lead
// and 24 for both. If they used the code's constants, a wrong constant would change the code and
// its claims together, and the proofs would still pass.

pub module

import ./message { header_size }
import ./plain
import ./relaysum { Checksum }

const marker = 0xc35a
internal const first_byte: u8 = u8(marker >> 8)

const size_at = 2
const checksum_at = 6

pub const lead_size = 14

// The lead and the message's header, which are all that a relay needs.
pub const head_size = lead_size + header_size

pub const max_message_size = 4_294_967_291

pub type MessageSize = Int where header_size <= it <= max_message_size
pub type WrapError = too_short | too_large
pub type RelayError = too_short | bad_lead | too_many_hops

WrapError is Shown {
  fn text(self) -> Text {
    match self {
      :too_short => "the message is shorter than its header"
      :too_large => "a frame can't hold more than {max_message_size.with_commas()} bytes"
    }
  }
}

RelayError is Shown {
  fn text(self) -> Text {
    match self {
      :too_short => "a relay needs the frame's first {head_size} bytes"
      :bad_lead => "the frame doesn't start with a good lead"
      :too_many_hops => "the message has already made {message.max_hops} hops"
    }
  }
}

// What it means for bytes to start with a good lead, by the checksum's plain definition.
pub spec fn has_good_lead(bytes: [u8]) -> Bool {
  bytes.size >= 14
    and bytes[0] == 0xc3
    and bytes[1] == 0x5a
    and 10 <= bytes.load_be32(2) <= 4_294_967_291
    and Checksum.from_bits(bytes.load_be64(6)) == plain.sum(bytes[..6])
}

// Whether these bytes are just one intact frame, with this hop count and payload.
pub spec fn is_frame_of(bytes: [u8], hops: Int, payload: [u8]) -> Bool {
  has_good_lead(bytes)
    and bytes.load_be32(2) == bytes.size - 14
    and message.is_intact(bytes[14..])
    and bytes[14..].load_be16(8) == hops
    and bytes[24..] == payload
}

// Returns a message's frame. It doesn't look for damage in the message.
pub fn wrap(bytes: [u8]) -> List<u8> fails WrapError {
  claim succeeds == (10 <= bytes.size <= 4_294_967_291)
  claim (fails :too_short) == (bytes.size < 10)
  claim if succeeds {
    has_good_lead(result) and result.load_be32(2) == bytes.size and result[14..] == bytes
  }

  claim terminates
  claim never panics

  if bytes.size < header_size { fail :too_short }
  if bytes.size > max_message_size { fail :too_large }

  var framed = List<u8>()
  framed.reserve_exact(lead_size + bytes.size)
  framed.put_be16(marker)
  framed.put_be32(u32(bytes.size))
  framed.put_be64(relaysum.empty.extended(framed).bits())
  framed.extend(bytes)
  framed
}

// Raises the hop count and corrects the checksum, given a frame's first `head_size` bytes or more.
// Returns the payload's size, which is how many more bytes there are to pass on after those.
//
// It's only for a frame whose bounds are known. On a line that may lose bytes, use a `LineRelay`.
pub fn relay(edit bytes: [u8]) -> Size fails RelayError {
  claim (fails :too_short) == (bytes.size < 24)
  claim (fails :bad_lead) == (bytes.size >= 24 and not has_good_lead(old bytes))
  claim succeeds
    == (bytes.size >= 24 and has_good_lead(old bytes) and (old bytes).load_be16(22) < 65_535)
  claim if succeeds {
    result == bytes.load_be32(2) - 10
      and message.is_hop((old bytes)[14..24], bytes[14..24], bytes.load_be32(2))
      and bytes[..14] == (old bytes)[..14]
      and bytes[24..] == (old bytes)[24..]
  } else {
    bytes == old bytes
  }

  claim terminates
  claim never panics
  claim never allocates

  if bytes.size < head_size { fail :too_short }
  size = message_size(bytes) else fail :bad_lead

  // The header is whole, so the hop count is the only reason left to refuse it.
  message.relay_header(edit bytes[lead_size..head_size], size) catch _ { fail :too_many_hops }
  size - header_size
}

// Returns the size in the lead that these bytes start with, or none if there's no good lead there.
internal inline fn message_size(bytes: [u8]) -> MessageSize? {
  claim (result is not none) == has_good_lead(bytes)
  claim if result is some(size) { size == bytes.load_be32(2) }

  if bytes.size < lead_size or bytes.load_be16(0) != marker { return none }
  checksum = relaysum.empty.extended(bytes[..checksum_at])
  if bytes.load_be64(checksum_at) != checksum.bits() { return none }
  MessageSize.of(bytes.load_be32(size_at))
}
