import codec
import ./plain
import ./relaysum { modulus }

test "a message is its checksum, its hop count and its payload" {
  var bytes = seal("hi")
  expect bytes == [0, 0, 0x01, 0x3d, 0, 0, 0, 0xd2, 0, 0, 'h', 'i']
  relay(edit bytes)
  expect bytes == [0, 0, 0x01, 0x40, 0, 0, 0, 0xd3, 0, 1, 'h', 'i']
  expect open(bytes) == Contents { hops: 1, payload: "hi" }
}

test "a payload arrives as it was sent" (payload: List<u8>, relays: u8) {
  var bytes = seal(payload)
  for _ in 0..relays { relay(edit bytes) }
  expect open(bytes) == Contents { hops: relays, payload }
}

test "a message is intact at every hop count, and is refused after the last" {
  var bytes = seal("ore")
  for hops in 1..=max_hops {
    relay(edit bytes)
    expect open(bytes).hops == hops
  }

  last = bytes
  expect relay(edit bytes) fails :too_many_hops
  expect bytes == last
}

test "a message without a whole header is refused" {
  var bytes = copy seal("")[..each(0..header_size)]
  expect open(bytes) fails :too_short
  expect relay(edit bytes) fails :too_short
}

test "a dead line isn't a message" {
  expect open(List.filled(each(header_size, 100), each(u8(0), u8(255)))) fails :damaged
}

test "a message that lost or gained a zero at its end fails" {
  bytes = seal([7, 0])
  expect open(bytes[..bytes.size - 1]) fails :damaged
  expect open(bytes + [0]) fails :damaged
}

test "a flipped bit anywhere still fails after each relay" {
  var bytes = seal("belt 4")
  bytes[each(0..header_size + 6)] ^= u8(1) << each(0..8)
  for _ in 0..40 {
    relay(edit bytes)
    expect open(bytes) fails :damaged
  }
}

// README.md gives this limit.
test "three changed bytes can go unnoticed" {
  var bytes = seal("load 020 t")
  bytes[header_size + 5..header_size + 8].copy_from("101")
  expect open(bytes) == Contents { hops: 0, payload: "load 101 t" }
}

// The sums of an empty payload are 1 and 2, so adding the modulus to either still fits in 32 bits.
test "a stored sum that's too large by just the modulus isn't mended by a relay" {
  var bytes = seal("")
  at = each(0, 4)
  bytes.store_be32(at, bytes.load_be32(at) + modulus)
  expect open(bytes) fails :damaged
  relay(edit bytes)
  expect open(bytes) fails :damaged
}

// Each sum is on either side of where this hop takes it to the modulus, or is too large to be real.
test "a relay's fast path agrees with its slow path, at each of its limits" {
  var bytes = seal(List.filled(each(0, 300), u8(7)))
  added = bytes.size - (header_size - 1)
  bytes.store_be32(0, u32(each(0, modulus - added - 1, modulus - added, modulus - 1, modulus)))
  bytes.store_be32(4, each(0, 255, modulus - 2, modulus - 1, modulus, u32.max_value()))
  bytes.store_be16(checksum_size, each(0, 254, 255, 256, max_hops - 1))

  var patched = copy bytes
  relay(edit bytes)
  relay_by_patching(edit patched, patched.size)
  expect bytes == patched
}

test "a tag goes at the end of the payload" {
  var bytes = seal("hi")
  relay_with_tag(edit bytes, [7])
  expect codec.hex(bytes) == "0000021a000000da0001686907"
  expect open(bytes) == Contents { hops: 1, payload: ['h', 'i', 7] }
}

test "tagging and plain relays can be mixed" {
  var bytes = seal("belt 4")
  relay_with_tag(edit bytes, ";r1")
  relay(edit bytes)
  relay_with_tag(edit bytes, ";r3")
  expect codec.hex(bytes[..10]) == "00001a04000003bd0003"
  expect open(bytes) == Contents { hops: 3, payload: "belt 4;r1;r3" }
}

test "an empty tag only counts a hop" {
  var bytes = seal("hi")
  relay_with_tag(edit bytes, "")
  expect codec.hex(bytes) == "00000140000000d300016869"
}

test "a tag of zeros counts in the checksum" {
  var bytes = seal("")
  relay_with_tag(edit bytes, [0, 0])
  expect codec.hex(bytes) == "000000070000000200010000"
}

test "a tag can be added as the hop count carries" {
  var bytes = seal("hi")
  for _ in 0..255 { relay(edit bytes) }
  relay_with_tag(edit bytes, [0xff])
  expect codec.hex(bytes) == "00000313000001d201006869ff"
}

test "the last hop can add a tag, and a refused one adds none" {
  var bytes = seal("hi")
  for _ in 0..65_534 { relay(edit bytes) }
  relay_with_tag(edit bytes, [7])
  expect codec.hex(bytes) == "00000b0d000002d7ffff686907"
  expect relay_with_tag(edit bytes, [8]) fails :too_many_hops
  expect codec.hex(bytes) == "00000b0d000002d7ffff686907"
}

test "a message without a whole header gets no tag, even one that would fill the header" {
  before = copy seal("")[..each(0..header_size)]
  var bytes = copy before
  expect relay_with_tag(edit bytes, [8]) fails :too_short
  expect bytes == before
}

// A relay with no tag is a plain one.
test "any route leaves what sealing the tags with the payload would" (
  payload: List<u8>,
  route: List<List<u8>?>,
) {
  var bytes = seal(payload), whole = copy payload
  for stop in route {
    if stop is some(tag) {
      relay_with_tag(edit bytes, tag)
      whole.extend(tag)
    } else {
      relay(edit bytes)
    }
  }

  var expected = seal(whole)
  for _ in route { relay(edit expected) }
  expect bytes == expected
  expect open(bytes) == Contents { hops: u16(route.size), payload: whole }
}

test "a long tag of 255s has the plain sums" {
  tag = List.filled(each(65, 5000, 70_000), u8(255))
  var bytes = seal("hi")
  relay_with_tag(edit bytes, tag)
  covered = concat([[0, 1], "hi", tag])
  expect bytes == concat([plain.sum(covered).bits().be_bytes(), covered])
}

test "an empty tag does what a plain relay does, to any bytes" (given: List<u8>) {
  var tagged = copy given, relayed = copy given
  relay_with_tag(edit tagged, "") catch _ {}
  relay(edit relayed) catch _ {}
  expect tagged == relayed
}

test "a flipped bit anywhere still fails after each tag" {
  var bytes = seal("belt 4")
  bytes[each(0..header_size + 6)] ^= u8(1) << each(0..8)
  for number in 0..40 {
    relay_with_tag(edit bytes, [u8(number)])
    expect open(bytes) fails :damaged
  }
}

test "a stored sum that's too large by just the modulus isn't mended by a tag" {
  var bytes = seal("")
  at = each(0, 4)
  bytes.store_be32(at, bytes.load_be32(at) + modulus)
  stored = copy bytes[..checksum_size]
  relay_with_tag(edit bytes, [7])
  expect bytes == stored + [0, 1, 7]
  expect open(bytes) fails :damaged
}

// README.md gives this limit. The relay can't tell that the stored sum is wrong without rereading
// the payload, and it carries the error into the second sum just as it would the tag's first byte.
test "damage to the stored checksum can be hidden by later damage to the tag" {
  var bytes = seal("hi")
  bytes[7] += 1
  relay_with_tag(edit bytes, [6])
  expect open(bytes) fails :damaged

  bytes[12] += 1
  expect open(bytes) == Contents { hops: 1, payload: ['h', 'i', 7] }
}
