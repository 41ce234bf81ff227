// The bytes that a receiver holds, which are added at the back and dropped from the front.

// The bytes before `start` have been dropped.
pub type Backlog { buffer: List<u8>, start: Size }

pub fn Backlog.new() -> Backlog { Backlog { buffer: [], start: 0 } }

pub fn Backlog.bytes(self) -> [u8] { @buffer[@start..] }

pub fn Backlog.add(edit self, piece: [u8]) {
  // Waiting until half are dropped means that no more bytes are ever moved than were dropped.
  if @start > @buffer.size / 2 {
    @buffer.remove_range(0, @start)
    @start = 0
  }

  @buffer.extend(piece)
}

pub fn Backlog.drop(edit self, count: Size) {
  require count <= @bytes().size

  @start += count
}
