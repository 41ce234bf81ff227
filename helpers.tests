import ./frame
import ./message
import ./plain

// The ticket's F(p).
pub fn framed(payload: [u8]) -> List<u8> { frame.wrap(message.seal(payload)) }

// A lead with the right checksum, whatever the size and the marker are.
pub fn lead(size: u32, marker: u16 = 0xc35a) -> List<u8> {
  front = concat([marker.be_bytes(), size.be_bytes()])
  concat([front, plain.sum(front).bits().be_bytes()])
}
