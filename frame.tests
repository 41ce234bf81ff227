import codec
import ./helpers { framed, lead }

test "a frame is a lead and then the message" {
  expect codec.hex(framed("hi")) == "c35a0000000c000006660000012a" + "0000013d000000d200006869"
}

test "a message without a whole header isn't framed" {
  expect wrap(message.seal("")[..each(0..10)]) fails :too_short
}

test "a message is framed unchanged and unchecked" (header: [u8; 10], payload: List<u8>) {
  bytes = concat([header, payload])
  expect wrap(bytes) == lead(u32(bytes.size)) + bytes
}

test "a lead is good for a size from 10 to 4,294,967,291" {
  for size in [10, 11, 4_294_967_291] { expect message_size(lead(u32(size))) == size }
  for size in [0, 9, 4_294_967_292, 4_294_967_295] { expect message_size(lead(u32(size))) is none }
}

test "a lead with another marker is bad, even with the right checksum" {
  expect message_size(lead(12, each(0xc35b, 0xc25a, 0x5ac3))) is none
}

test "a lead with a flipped bit is bad" {
  var bytes = lead(12)
  bytes[each(0..14)] ^= u8(1) << each(0..8)
  expect message_size(bytes) is none
}
