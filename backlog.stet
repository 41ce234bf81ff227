// The bytes that a receiver holds, which are added at the back and dropped from the front.
//
// Undelivered frames overlap, so a run of leads can ask for the checksum of megabytes every 14
// bytes. Summing each afresh would all but hang the receiver, so running sums are kept instead.

import ./relaysum { Checksum, Sum, modulus }

const mark_spacing = 256

pub type Backlog {
  buffer: List<u8>,

  // The bytes before this have been dropped.
  start: Size,

  // Item `i` is the checksum of the buffer's first `i * mark_spacing` bytes. They're made as
  // needed.
  marks: List<Checksum>,
}

pub fn Backlog.new() -> Backlog { Backlog { buffer: [], start: 0, marks: [relaysum.empty] } }

pub fn Backlog.bytes(self) -> [u8] { @buffer[@start..] }

pub fn Backlog.add(edit self, piece: [u8]) {
  // Waiting until half are dropped means that no more bytes are ever moved than were dropped.
  if @start > @buffer.size / 2 {
    @buffer.remove_range(0, @start)
    @start = 0
    @marks.truncate(1)
  }

  @buffer.extend(piece)
}

pub fn Backlog.drop(edit self, count: Size) {
  require count <= @bytes().size

  @start += count
}

// Returns the checksum of `bytes()[at..end]`.
pub fn Backlog.sum(edit self, at: Size, end: Size) -> Checksum {
  require at <= end <= @bytes().size

  if end - at <= mark_spacing { return relaysum.empty.extended(@bytes()[at..end]) }
  front = @buffer_sum(@start + at)
  whole = @buffer_sum(@start + end)
  without_front(whole, front, end - at)
}

// Returns the checksum of the buffer's first `size` bytes.
fn Backlog.buffer_sum(edit self, size: Size) -> Checksum {
  nearest = size / mark_spacing
  while @marks.size <= nearest {
    last = @marks.size - 1
    @marks.push(@marks[last].extended(@buffer[last * mark_spacing..(last + 1) * mark_spacing]))
  }

  @marks[nearest].extended(@buffer[nearest * mark_spacing..size])
}

// Returns the checksum of the last `size` bytes, from those of the whole and of the rest.
fn without_front(whole: Checksum, front: Checksum, size: Size) -> Checksum {
  // Each of those bytes added the front's first sum to the second, where alone it would add 1.
  carried = Int(u64(front.low) * u64(size % modulus) % modulus)
  Checksum {
    low: Sum((Int(whole.low) - front.low + 1).floor_mod(modulus)),
    high: Sum((Int(whole.high) - front.high - carried + size).floor_mod(modulus)),
  }
}
