// Finds the frames in a stream whose bytes arrive in pieces, and may be changed, lost or added.

pub module

import ./backlog { Backlog }
import ./frame { lead_size }
import ./message

// A delivered frame has its hop count and its payload.
pub type Outcome = delivered(u16, List<u8>) | too_large | damaged | cut_short

// `offset` is where the frame's lead starts in the stream.
pub data Report { offset: Int, outcome: Outcome }

pub type Receiver {
  limit: Size,

  // The bytes that the search hasn't got past, and where in the stream they start.
  backlog: Backlog,
  offset: Int,

  // How many of the bytes before those weren't in a delivered frame.
  pub readonly passed_over: Int,
}

// `limit` is the size of the largest message that it accepts, which counts the header.
pub fn Receiver.new(limit: Size) -> Receiver {
  Receiver { limit, backlog: Backlog.new(), offset: 0, passed_over: 0 }
}

// Takes the stream's next piece, and returns the reports that it settles.
pub fn Receiver.receive(edit self, piece: [u8]) -> List<Report> {
  @backlog.add(piece)
  @search(is_quiet: false)
}

// Says that the line has gone quiet. Returns the remaining reports, and keeps no bytes.
pub fn Receiver.quiet(edit self) -> List<Report> {
  reports = @search(is_quiet: true)
  @backlog = Backlog.new()  // This gives its memory back.
  reports
}

fn Receiver.search(edit self, is_quiet: Bool) -> List<Report> {
  var reports = List<Report>()
  while @step(is_quiet, edit reports) {}
  reports
}

// Gets past a frame or some noise. Returns false if that has to wait for more bytes.
inline fn Receiver.step(edit self, is_quiet: Bool, edit reports: List<Report>) -> Bool {
  held = @backlog.bytes().size
  noise = @backlog.bytes().find_or_end(frame.first_byte)
  if noise > 0 {
    @pass_over(noise)
    return true
  }

  if held == 0 or (held < lead_size and not is_quiet) { return false }
  size = frame.message_size(@backlog.bytes()) else {
    @pass_over(1)
    return true
  }

  end = lead_size + size
  outcome: Outcome = if size > @limit {
    :too_large
  } else if held >= end {
    opened(edit @backlog, end)
  } else if is_quiet {
    :cut_short
  } else {
    return false
  }

  // An undelivered frame may have lost bytes, so the next one could start anywhere inside it.
  offset = @offset
  if outcome is :delivered(_, _) { @advance(end) } else { @pass_over(1) }
  reports.push(Report { offset, outcome })
  true
}

// Checks the message of the frame that the backlog starts with, which ends at `end`.
fn opened(edit held: Backlog, end: Size) -> Outcome {
  require frame.head_size <= end <= held.bytes().size

  checksum = held.sum(lead_size + message.checksum_size, end)
  contents = message.open_summed(held.bytes()[lead_size..end], checksum) catch _ { return :damaged }
  :delivered(contents.hops, contents.payload)
}

fn Receiver.pass_over(edit self, count: Size) {
  @advance(count)
  @passed_over += count
}

fn Receiver.advance(edit self, count: Size) {
  @backlog.drop(count)
  @offset += count
}
