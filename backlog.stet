// The bytes that a receiver holds, which are added at the back and dropped from the front.
//
// Undelivered frames overlap, so a run of leads can ask for the checksum of megabytes every 14
// bytes. Summing each afresh would all but hang the receiver, so running sums are kept instead.

import ./plain
import ./relaysum { Checksum, Sum, modulus }

const mark_spacing = 256

pub type Backlog {
  buffer: List<u8>,

  // The bytes before this have been dropped.
  start: Size,

  // Item `i` is the checksum of the buffer's first `i * mark_spacing` bytes. They're made as
  // needed.
  marks: List<Checksum>,
}
  claim @start <= @buffer.size and are_marks(@marks, @buffer)

spec fn are_marks(marks: [Checksum], buffer: [u8]) -> Bool {
  1 <= marks.size <= buffer.size / mark_spacing + 1
    and every i in 0..marks.size { is_sum(marks[i], buffer[..i * mark_spacing]) }
}

// Whether this is what `plain.sum` gives.
spec fn is_sum(checksum: Checksum, bytes: [u8]) -> Bool {
  opaque

  checksum.low == (1 + bytes.sum()) % modulus
    and checksum.high == (bytes.size + plain.weighted(bytes)) % modulus
}

// How many bytes are stored, counting dropped ones that haven't been cleared away yet.
pub spec fn Backlog.stored(self) -> Int { @buffer.size }

pub fn Backlog.new() -> Backlog {
  claim result.bytes().size == 0 and result.stored() == 0

  Backlog { buffer: [], start: 0, marks: [relaysum.empty] }
}

pub fn Backlog.bytes(self) -> [u8] { @buffer[@start..] }

pub fn Backlog.add(edit self, piece: [u8]) {
  claim @bytes() == (old self).bytes() + piece
  claim @stored() <= 2 * (old self).bytes().size + piece.size

  // Waiting until half are dropped means that no more bytes are ever moved than were dropped.
  if @start > @buffer.size / 2 {
    @buffer.remove_range(0, @start)
    @start = 0
    @marks.truncate(1)
  }

  @buffer.extend(piece)
}

pub fn Backlog.drop(edit self, count: Size) {
  require count <= @bytes().size
  claim @bytes() == (old self).bytes()[count..] and @stored() == (old self).stored()

  @start += count
}

// Returns the checksum of `bytes()[at..end]`.
pub fn Backlog.sum(edit self, at: Size, end: Size) -> Checksum {
  require at <= end <= @bytes().size
  claim result == plain.sum(@bytes()[at..end])
  claim @bytes() == (old self).bytes() and @stored() == (old self).stored()

  if end - at <= mark_spacing { return relaysum.empty.extended(@bytes()[at..end]) }
  front = @buffer_sum(@start + at)
  whole = @buffer_sum(@start + end)
  proof front_comes_off(@buffer, @start + at, @start + end, front, whole)
  without_front(whole, front, end - at)
}

// Returns the checksum of the buffer's first `size` bytes.
fn Backlog.buffer_sum(edit self, size: Size) -> Checksum {
  require size <= @buffer.size
  claim is_sum(result, @buffer[..size])

  nearest = size / mark_spacing
  while @marks.size <= nearest {
    decreases nearest + 1 - @marks.size

    last = @marks.size - 1
    proof sum_extends(@buffer, last * mark_spacing, (last + 1) * mark_spacing, @marks[last])
    @marks.push(@marks[last].extended(@buffer[last * mark_spacing..(last + 1) * mark_spacing]))
  }

  proof sum_extends(@buffer, nearest * mark_spacing, size, @marks[nearest])
  @marks[nearest].extended(@buffer[nearest * mark_spacing..size])
}

// Returns the checksum of the last `size` bytes, from those of the whole and of the rest.
fn without_front(whole: Checksum, front: Checksum, size: Size) -> Checksum {
  claim result.low == (Int(whole.low) - front.low + 1).floor_mod(modulus)
  claim result.high == (Int(whole.high) - front.high - front.low * size + size).floor_mod(modulus)

  // Each of those bytes added the front's first sum to the second, where alone it would add 1.
  carried = Int(u64(front.low) * u64(size % modulus) % modulus)
  Checksum {
    low: Sum((Int(whole.low) - front.low + 1).floor_mod(modulus)),
    high: Sum((Int(whole.high) - front.high - carried + size).floor_mod(modulus)),
  }
}

proof fn sum_extends(bytes: [u8], at: Size, end: Size, front: Checksum) {
  // `extended` is real code, so it can only be given as many bytes as a real list could hold.
  require at <= end <= bytes.size <= Size.max_items(), is_sum(front, bytes[..at])
  claim is_sum(front.extended(bytes[at..end]), bytes[..end])

  plain.weighted_join(bytes[..at], bytes[at..end])
}

proof fn front_comes_off(bytes: [u8], at: Size, end: Size, front: Checksum, whole: Checksum) {
  require at <= end <= bytes.size, is_sum(front, bytes[..at]), is_sum(whole, bytes[..end])
  claim is_sum(without_front(whole, front, end - at), bytes[at..end])

  plain.weighted_join(bytes[..at], bytes[at..end])
}
