// What README.md calls proved about relaying and tagging, claimed with only the public names.

import relaysum/frame
import relaysum/message { is_intact }

pub fn arrives_with_every_tag(payload: [u8], route: [List<u8>?]) -> Bool {
  require route.size <= 65_535
  claim succeeds and result

  var bytes = message.seal(payload), expected = copy payload
  for hops, stop in route {
    invariant is_intact(bytes) and bytes.load_be16(8) == hops and bytes[10..] == expected

    if stop is some(tag) {
      message.relay_with_tag(edit bytes, tag)
      expected.extend(tag)
    } else {
      message.relay(edit bytes)
    }
  }

  contents = message.open(bytes)
  contents.hops == route.size and contents.payload == expected
}

pub fn opens_after(edit bytes: List<u8>, route: [List<u8>?]) -> Bool {
  claim result == is_intact(old bytes)

  for stop in route {
    if stop is some(tag) {
      message.relay_with_tag(edit bytes, tag) catch _ {}
    } else {
      message.relay(edit bytes) catch _ {}
    }
  }

  _ = message.open(bytes) catch _ { return false }
  true
}

pub fn relay(edit bytes: [u8]) fails message.RelayError {
  claim (fails :too_short) == (bytes.size < 10)
  claim (fails :too_many_hops) == (bytes.size >= 10 and (old bytes).load_be16(8) == 65_535)
  claim if succeeds {
    bytes.load_be16(8) == (old bytes).load_be16(8) + 1 and bytes[10..] == (old bytes)[10..]
  } else {
    bytes == old bytes
  }

  claim terminates
  claim never panics
  claim never allocates

  message.relay(edit bytes)
}

pub fn relay_with_tag(edit bytes: List<u8>, tag: [u8]) fails message.RelayError {
  claim (fails :too_short) == ((old bytes).size < 10)
  claim (fails :too_many_hops) == ((old bytes).size >= 10 and (old bytes).load_be16(8) == 65_535)
  claim if fails { bytes == old bytes }
  claim terminates
  claim never panics

  message.relay_with_tag(edit bytes, tag)
}

pub fn tags_as_if_sealed_together(payload: [u8], tag: [u8]) -> Bool {
  claim succeeds and result

  var tagged = message.seal(payload), together = message.seal(payload + tag)
  message.relay_with_tag(edit tagged, tag)
  message.relay(edit together)
  prove tagged[8..] == together[8..]
  prove tagged.load_be64(0) == together.load_be64(0)
  tagged == together
}

pub fn empty_tag_relays_plainly(bytes: [u8]) -> Bool {
  claim result

  var tagged = copy bytes, relayed = copy bytes
  message.relay_with_tag(edit tagged, []) catch _ {
    message.relay(edit relayed) catch _ { return tagged == relayed }
    return false
  }

  message.relay(edit relayed) catch _ { return false }
  tagged == relayed
}

pub fn relay_frame(edit bytes: [u8]) -> Size fails frame.RelayError {
  claim (fails :too_short) == (bytes.size < 24)
  claim (fails :bad_lead) == (bytes.size >= 24 and not frame.has_good_lead(old bytes))
  claim succeeds
    == (bytes.size >= 24 and frame.has_good_lead(old bytes) and (old bytes).load_be16(22) < 65_535)
  claim if succeeds {
    result == bytes.load_be32(2) - 10
      and bytes[..14] == (old bytes)[..14]
      and bytes[24..] == (old bytes)[24..]
  } else {
    bytes == old bytes
  }

  claim terminates
  claim never panics
  claim never allocates

  frame.relay(edit bytes)
}

pub fn frame_relays_as_its_message(edit whole: [u8], given: Size) -> Bool {
  require 24 <= given <= 14 + whole.size, whole.size <= 4_294_967_291
  claim succeeds and result

  var bytes = frame.wrap(whole)
  _ = frame.relay(edit bytes[..given]) catch _ {
    message.relay(edit whole) catch _ { return bytes[14..] == whole }
    return false
  }

  message.relay(edit whole)
  prove bytes[14..24].load_be64(0) == whole.load_be64(0)
  bytes[14..] == whole
}

pub fn relay_head(edit bytes: [u8]) {
  require bytes.size >= 24, bytes.load_be32(2) == bytes.size - 14
  claim is_intact(bytes[14..]) == is_intact((old bytes)[14..])

  spec before = bytes
  _ = frame.relay(edit bytes[..24]) catch _ { return }
  proof message.hop_is_intact_only_if_it_was(before[14..], bytes[14..])
}
