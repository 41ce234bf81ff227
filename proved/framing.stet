// The rules for relaying a frame by its first 24 bytes.

import relaysum/frame
import relaysum/message { header_size, is_intact }

// Relaying a frame by its first 24 bytes, or more, leaves the same message as relaying it whole.
pub fn frame_relays_as_its_message(edit bytes: [u8], edit whole: [u8], given: Size) -> Bool {
  proved require frame.has_good_lead(bytes) and bytes.load_be32(2) == whole.size
  proved require bytes[14..] == whole
  require 24 <= given <= bytes.size
  claim result

  spec before = whole
  _ = frame.relay(edit bytes[..given]) catch _ {
    message.relay(edit whole) catch _ { return bytes[14..] == whole }
    return false
  }

  message.relay(edit whole) catch _ { return false }
  proof hop_has_one_result(before, bytes[14..24], whole)
  bytes[14..] == whole
}

// That covers every frame that `frame.wrap` makes.
pub fn wrapped_frame_relays_as_its_message(edit whole: [u8], given: Size) -> Bool {
  require 24 <= given <= 14 + whole.size, whole.size <= 4_294_967_291
  claim succeeds and result

  var bytes = frame.wrap(whole)
  frame_relays_as_its_message(edit bytes, edit whole, given)
}

// So a frame's message passes its check afterward exactly if it did before.
pub fn relay_head(edit bytes: [u8]) {
  require bytes.size >= 24, bytes.load_be32(2) == bytes.size - 14
  claim is_intact(bytes[14..]) == is_intact((old bytes)[14..])

  spec before = bytes
  _ = frame.relay(edit bytes[..24]) catch _ { return }
  proof message.hop_is_intact_only_if_it_was(before[14..], bytes[14..])
}

// What an importer can rely on from one call of `frame.relay`.
pub fn relay_frame(edit bytes: [u8]) -> Size fails frame.RelayError {
  claim (fails :too_short) == (bytes.size < 24)
  claim (fails :bad_lead) == (bytes.size >= 24 and not frame.has_good_lead(old bytes))
  claim succeeds
    == (bytes.size >= 24 and frame.has_good_lead(old bytes) and (old bytes).load_be16(22) < 65_535)
  claim if succeeds {
    result == bytes.load_be32(2) - 10
      and bytes[..14] == (old bytes)[..14]
      and bytes[24..] == (old bytes)[24..]
  } else {
    bytes == old bytes
  }

  claim terminates
  claim never panics
  claim never allocates

  frame.relay(edit bytes)
}

proof fn hop_has_one_result(before: [u8], header: [u8], whole: [u8]) {
  require message.is_hop(before, whole, before.size), header.size == header_size
  require message.is_hop(before[..header_size], header, before.size)
  claim header == whole[..header_size]

  prove header.load_be64(0) == whole.load_be64(0)
}
