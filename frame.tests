import codec
import ./helpers { framed, framed_after, lead }

test "a frame is a lead and then the message" {
  expect codec.hex(framed("hi")) == "c35a0000000c000006660000012a" + "0000013d000000d200006869"
}

test "a message without a whole header isn't framed" {
  expect wrap(message.seal("")[..each(0..10)]) fails :too_short
}

test "a message is framed unchanged and unchecked" (header: [u8; 10], payload: List<u8>) {
  bytes = concat([header, payload])
  expect wrap(bytes) == lead(u32(bytes.size)) + bytes
}

test "a lead is good for a size from 10 to 4,294,967,291" {
  for size in [10, 11, 4_294_967_291] { expect message_size(lead(u32(size))) == size }
  for size in [0, 9, 4_294_967_292, 4_294_967_295] { expect message_size(lead(u32(size))) is none }
}

test "a lead with another marker is bad, even with the right checksum" {
  expect message_size(lead(12, each(0xc35b, 0xc25a, 0x5ac3))) is none
}

test "a lead with a flipped bit is bad" {
  var bytes = lead(12)
  bytes[each(0..14)] ^= u8(1) << each(0..8)
  expect message_size(bytes) is none
}

test "a frame is relayed by its first 24 bytes" {
  var head = copy framed("hi")[..24]
  expect relay(edit head) == 2
  expect head == lead(12) + [0, 0, 0x01, 0x40, 0, 0, 0, 0xd3, 0, 1]
}

test "a relay refuses too few bytes, then a bad lead, then too many hops, and changes nothing" {
  (size, is_bad, is_spent) = (each(0, 13, 23, 24, 26), each(false, true), each(false, true))
  var bytes = framed("hi")
  if is_bad { bytes[5] = 0x0d }
  if is_spent { bytes.store_be16(22, 0xffff) }

  before = bytes
  if size < 24 {
    expect relay(edit bytes[..size]) fails :too_short
  } else if is_bad {
    expect relay(edit bytes[..size]) fails :bad_lead
  } else if is_spent {
    expect relay(edit bytes[..size]) fails :too_many_hops
  }

  expect bytes == before
}

// What a call's failure prints as, or none if the call succeeds.
fn failure_text<T, E: Shown>(call: fn() -> T fails E) -> Text? {
  _ = call() catch e { return "{e}" }
  none
}

test "each refusal of a message says why" {
  var spent = copy framed_after(65_535, "hi")[14..]
  too_short = "the message is shorter than its header"
  expect failure_text(() => message.open(spent[..9])) == too_short
  expect failure_text(() => message.relay(edit spent[..9])) == too_short
  expect failure_text(() => message.relay(edit spent)) == "the message has already made 65535 hops"
}

test "each refusal of a frame says why" {
  var spent = framed_after(65_535, "hi"), zeros = List.filled(24, u8(0))
  expect failure_text(() => wrap(zeros[..9])) == "the message is shorter than its header"
  expect failure_text(() => relay(edit spent[..23])) == "a relay needs the frame's first 24 bytes"
  expect failure_text(() => relay(edit spent)) == "the message has already made 65535 hops"
  expect failure_text(() => relay(edit zeros)) == "the frame doesn't start with a good lead"

  // A message that gets this from `wrap` would take 4 GB.
  expect "{WrapError.too_large}" == "a frame can't hold more than 4,294,967,291 bytes"
}

test "relaying a frame leaves what relaying its message does" (
  header: [u8; 10],
  payload: List<u8>,
) {
  var whole = concat([header, payload])
  var bytes = wrap(whole)
  _ = relay(edit bytes[..each(24, bytes.size)]) catch :too_many_hops { 0 }
  message.relay(edit whole) catch :too_many_hops {}
  expect bytes == wrap(whole)
}

// A payload of zeros leaves the first sum alone, so its checksum is known without summing it.
test "the largest frame's checksum is patched by the lead's size" {
  size = 4_294_967_291
  var head = concat([lead(u32(size)), u32(size - 8).be_bytes(), [0, 0, 0, 1, 0, 0]])
  for hops in 1..=600 {
    expect relay(edit head) == size - 10
    low = 1 + hops / 256 + hops % 256
    expect head.load_be32(14) == (1 + hops / 256 + low * (size - 9)) % relaysum.modulus
    expect head.load_be32(18) == low and head.load_be16(22) == hops
  }
}
