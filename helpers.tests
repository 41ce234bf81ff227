import ./frame
import ./message
import ./plain

// The frame of a newly sealed payload, which has made no hops.
pub fn framed(payload: [u8]) -> List<u8> { frame.wrap(message.seal(payload)) }

// A lead with the right checksum, whatever the size and the marker are.
pub fn lead(size: u32, marker: u16 = 0xc35a) -> List<u8> {
  front = concat([marker.be_bytes(), size.be_bytes()])
  concat([front, plain.sum(front).bits().be_bytes()])
}

// A payload's frame once it has made some hops, by the checksum's plain definition.
pub fn framed_after(hops: u16, payload: [u8]) -> List<u8> {
  covered = concat([hops.be_bytes(), payload])
  frame.wrap(concat([plain.sum(covered).bits().be_bytes(), covered]))
}

// The stream whole, a byte at a time, and cut in two at each place.
pub fn cuttings(stream: [u8]) -> List<List<[u8]>> {
  var all: List<List<[u8]>> = [[stream], stream.chunks(1).list()]
  for cut in 0..=stream.size { all.push([stream[..cut], stream[cut..]]) }
  all
}

// Something that happens at the end of a stream. A `u8` is a size or a distance from the end.
pub type Event =
  | send(u8)
  | send_relayed(u16)
  | send_spent
  | noise(List<u8>)
  | false_lead(u8)
  | lose(u8)
  | flip(u8)
  | carry_all

pub type Events = List<Event> where it.size <= 12

pub fn stream_of(events: [Event]) -> List<u8> {
  var stream = framed("first")
  for event in events {
    match event {
      :send(size) => stream.extend(framed(List.filled_by(3 * Int(size), i => u8.wrap(i * 65))))
      :send_relayed(hops) => stream.extend(framed_after(hops, "relayed"))
      :send_spent => stream.extend(framed_after(65_535, framed("carried")))
      :noise(bytes) => stream.extend(bytes)
      :false_lead(size) => stream.extend(lead(3 * u32(size)))
      :lose(back) => stream.remove(stream.size - 1 - back % stream.size)
      :flip(back) => stream[stream.size - 1 - back % stream.size] ^= 1
      :carry_all => stream = framed(stream)
    }
  }

  stream
}

pub type Call = receive(u8) | receive_rest | quiet

// What this call is given, of the bytes that haven't come yet.
pub fn Call.piece(self, rest: [u8]) -> [u8] {
  match self {
    :receive(size) => rest.first_items(size)
    :receive_rest => rest
    :quiet => rest[..0]
  }
}
