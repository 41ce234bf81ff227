import ./relaysum { modulus }

test "a message is its checksum, its hop count and its payload" {
  var bytes = seal("hi")
  expect bytes == [0, 0, 0x01, 0x3d, 0, 0, 0, 0xd2, 0, 0, 'h', 'i']
  relay(edit bytes)
  expect bytes == [0, 0, 0x01, 0x40, 0, 0, 0, 0xd3, 0, 1, 'h', 'i']
  expect open(bytes) == Contents { hops: 1, payload: "hi" }
}

test "a payload arrives as it was sent" (payload: List<u8>, relays: u8) {
  var bytes = seal(payload)
  for _ in 0..relays { relay(edit bytes) }
  expect open(bytes) == Contents { hops: relays, payload }
}

test "a message is intact at every hop count, and is refused after the last" {
  var bytes = seal("ore")
  for hops in 1..=max_hops {
    relay(edit bytes)
    expect open(bytes).hops == hops
  }

  last = bytes
  expect relay(edit bytes) fails :too_many_hops
  expect bytes == last
}

test "a message without a whole header is refused" {
  var bytes = copy seal("")[..each(0..header_size)]
  expect open(bytes) fails :too_short
  expect relay(edit bytes) fails :too_short
}

test "a dead line isn't a message" {
  expect open(List.filled(each(header_size, 100), each(u8(0), u8(255)))) fails :damaged
}

test "a message that lost or gained a zero at its end fails" {
  bytes = seal([7, 0])
  expect open(bytes[..bytes.size - 1]) fails :damaged
  expect open(bytes + [0]) fails :damaged
}

test "a flipped bit anywhere still fails after each relay" {
  var bytes = seal("belt 4")
  bytes[each(0..header_size + 6)] ^= u8(1) << each(0..8)
  for _ in 0..40 {
    relay(edit bytes)
    expect open(bytes) fails :damaged
  }
}

// The sums of an empty payload are 1 and 2, so adding the modulus to either still fits in 32 bits.
test "a stored sum that's too large by just the modulus isn't mended by a relay" {
  var bytes = seal("")
  at = each(0, 4)
  bytes.store_be32(at, bytes.load_be32(at) + modulus)
  expect open(bytes) fails :damaged
  relay(edit bytes)
  expect open(bytes) fails :damaged
}

// Each sum is on either side of where this hop takes it to the modulus, or is too large to be real.
test "the short way through a relay agrees with patching, at each of its limits" {
  var bytes = seal(List.filled(each(0, 300), u8(7)))
  added = bytes.size - (header_size - 1)
  bytes.store_be32(0, u32(each(0, modulus - added - 1, modulus - added, modulus - 1, modulus)))
  bytes.store_be32(4, each(0, 255, modulus - 2, modulus - 1, modulus, u32.max_value()))
  bytes.store_be16(checksum_size, each(0, 254, 255, 256, max_hops - 1))

  var patched = copy bytes
  relay(edit bytes)
  relay_by_patching(edit patched, patched.size)
  expect bytes == patched
}
