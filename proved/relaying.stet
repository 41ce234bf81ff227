// The rules for relaying and tagging a message.

import relaysum/message { is_intact }

// No good message is lost or altered on the way. Any mix of plain and tagging relays delivers the
// payload and then every tag in order, with every hop counted. The route has each relay's tag, or
// none for a plain relay.
pub fn arrives_with_every_tag(payload: [u8], route: [List<u8>?]) -> Bool {
  require route.size <= 65_535
  claim succeeds and result

  var bytes = message.seal(payload), expected = copy payload
  for hops, stop in route {
    invariant is_intact(bytes) and bytes.load_be16(8) == hops and bytes[10..] == expected

    if stop is some(tag) {
      message.relay_with_tag(edit bytes, tag)
      expected.extend(tag)
    } else {
      message.relay(edit bytes)
    }
  }

  contents = message.open(bytes)
  contents.hops == route.size and contents.payload == expected
}

// No route makes a failing message pass, or a passing one fail.
pub fn opens_after(edit bytes: List<u8>, route: [List<u8>?]) -> Bool {
  claim result == is_intact(old bytes)

  for stop in route {
    if stop is some(tag) {
      message.relay_with_tag(edit bytes, tag) catch _ {}
    } else {
      message.relay(edit bytes) catch _ {}
    }
  }

  _ = message.open(bytes) catch _ { return false }
  true
}

// Tagging leaves the very bytes that sealing the tag with the payload, and relaying that, would.
pub fn tags_as_if_sealed_together(payload: [u8], tag: [u8]) -> Bool {
  claim succeeds and result

  var tagged = message.seal(payload), together = message.seal(payload + tag)
  message.relay_with_tag(edit tagged, tag)
  message.relay(edit together)
  prove tagged[8..] == together[8..]
  prove tagged.load_be64(0) == together.load_be64(0)
  tagged == together
}

// With an empty tag, a tagging relay leaves what a plain one does, even in a damaged message.
pub fn empty_tag_relays_plainly(bytes: [u8]) -> Bool {
  claim result

  var tagged = copy bytes, relayed = copy bytes
  message.relay_with_tag(edit tagged, []) catch _ {
    message.relay(edit relayed) catch _ { return tagged == relayed }
    return false
  }

  message.relay(edit relayed) catch _ { return false }
  tagged == relayed
}

// What an importer can rely on from one call of `message.relay`.
pub fn relay(edit bytes: [u8]) fails message.RelayError {
  claim (fails :too_short) == (bytes.size < 10)
  claim (fails :too_many_hops) == (bytes.size >= 10 and (old bytes).load_be16(8) == 65_535)
  claim if succeeds {
    bytes.load_be16(8) == (old bytes).load_be16(8) + 1 and bytes[10..] == (old bytes)[10..]
  } else {
    bytes == old bytes
  }

  claim terminates
  claim never panics
  claim never allocates

  message.relay(edit bytes)
}

// The same, for `message.relay_with_tag`.
pub fn relay_with_tag(edit bytes: List<u8>, tag: [u8]) fails message.RelayError {
  claim (fails :too_short) == ((old bytes).size < 10)
  claim (fails :too_many_hops) == ((old bytes).size >= 10 and (old bytes).load_be16(8) == 65_535)
  claim if fails { bytes == old bytes }
  claim terminates
  claim never panics

  message.relay_with_tag(edit bytes, tag)
}
