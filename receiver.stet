// Finds the frames in a stream whose bytes arrive in pieces, and may be changed, lost or added.
//
// The claims write 8, 10 and 14 where the code has `checksum_size`, `header_size` and `lead_size`,
// so that a wrong constant fails a proof instead of changing the claim too.

pub module

import ./backlog { Backlog }
import ./frame { MessageSize, lead_size }
import ./message
import ./search { Finding, Line, Verdict }

// A delivered frame has its hop count and its payload.
pub type Outcome = delivered(u16, List<u8>) | too_large | damaged | cut_short

// `offset` is where the frame's lead starts in the stream.
pub data Report { offset: Int, outcome: Outcome }

pub type Receiver {
  limit: Size,

  // The bytes that the search hasn't got past, and where in the stream they start.
  backlog: Backlog,
  offset: Int,

  // How many of the bytes before those weren't in a delivered frame.
  pub readonly passed_over: Int,

  // Every byte that it has been given. This takes no memory.
  stream: ProofOnly<List<u8>> = proof_only([]),
}
  claim 0 <= @passed_over <= @offset <= @stream.size <= Int.max_value()
  claim @backlog.bytes() == @stream[@offset..]

pub spec fn Receiver.position(self) -> Int { @offset }

// The line that this receiver reads, once `more` has come too.
pub spec fn Receiver.line(self, more: [u8], is_quiet: Bool) -> Line {
  Line { stream: @stream + more, limit: @limit, is_quiet }
}

pub spec fn Outcome.verdict(self) -> Verdict {
  match self {
    :delivered(hops, payload) => :delivered(hops, payload)
    :too_large => :too_large
    :damaged => :damaged
    :cut_short => :cut_short
  }
}

pub spec fn as_findings(reports: [Report]) -> [Finding] {
  reports.map(report => Finding { offset: report.offset, verdict: report.outcome.verdict() })
}

// Whether a receiver has searched this line just as search.stet defines it.
pub spec fn has_searched(before: Receiver, after: Receiver, line: Line, reports: [Report]) -> Bool {
  has_advanced(before, after, line) and as_findings(reports) == search.findings(line, before.offset)
}

// Whether it has got to where that search stops.
pub spec fn has_advanced(before: Receiver, after: Receiver, line: Line) -> Bool {
  after.stream == line.stream
    and after.limit == line.limit
    and after.offset == search.stop(line, before.offset)
    and after.passed_over == before.passed_over + search.passed_over(line, before.offset)
}

// `limit` is the size of the largest message that it accepts, which counts the header.
pub fn Receiver.new(limit: Size) -> Receiver {
  claim result.line([], false) == Line { stream: [], limit, is_quiet: false }
  claim result.position() == 0 and result.passed_over == 0

  Receiver { limit, backlog: Backlog.new(), offset: 0, passed_over: 0 }
}

// Takes the stream's next piece, and returns the reports that it settles.
pub fn Receiver.receive(edit self, piece: [u8]) -> List<Report> {
  claim has_searched(old self, self, (old self).line(piece, is_quiet: false), result)

  // Between calls it holds less than one frame, so it stores less than two and a piece.
  claim @backlog.bytes().size < 14 + @limit
  claim @backlog.stored() <= 2 * (old self).backlog.bytes().size + piece.size
  claim terminates
  claim never panics except [offsets_ran_out]

  if piece.size > Int.max_value() - @offset - @backlog.bytes().size { offsets_ran_out() }
  @backlog.add(piece)
  @stream = proof_only(@stream + piece)
  @settle(is_quiet: false)
}

// Says that the line has gone quiet. Returns the remaining reports, and keeps no bytes.
pub fn Receiver.quiet(edit self) -> List<Report> {
  claim has_searched(old self, self, (old self).line([], is_quiet: true), result)
  claim @offset == @stream.size and @backlog.stored() == 0
  claim terminates
  claim never panics

  reports = @settle(is_quiet: true)
  @backlog = Backlog.new()  // This gives its memory back.
  reports
}

fn offsets_ran_out() -> never { panic("an offset can't count 2^63 bytes") }

fn Receiver.settle(edit self, is_quiet: Bool) -> List<Report> {
  claim has_searched(old self, self, (old self).line([], is_quiet), result)

  spec line = @line([], is_quiet)
  var reports = List<Report>()
  loop {
    // What's been done and what's left make up the whole search.
    invariant @stream == line.stream and @limit == line.limit
    invariant as_findings(reports) + search.findings(line, @offset)
      == search.findings(line, old @offset)
    decreases line.stream.size - @offset

    if not @step(is_quiet, edit reports) { break }
  }

  reports
}

// Gets past a frame or some noise. Returns false if that has to wait for more bytes.
inline fn Receiver.step(edit self, is_quiet: Bool, edit reports: List<Report>) -> Bool {
  spec line = (old self).line([], is_quiet)
  claim @stream == old @stream and @limit == old @limit
  claim if result { @offset > old @offset } else { search.verdict(line, @offset) is :unsettled }
  claim as_findings(reports) + search.findings(line, @offset)
    == as_findings(old reports) + search.findings(line, old @offset)
  claim search.stop(line, @offset) == search.stop(line, old @offset)
  claim @passed_over + search.passed_over(line, @offset)
    == old @passed_over + search.passed_over(line, old @offset)

  noise = @noise_size()
  if noise > 0 {
    proof search.noise_is_passed_over(line, @offset, @offset + noise)
    @pass_over(noise)
    return true
  }

  if @is_waiting_for_lead(is_quiet) { return false }
  size = frame.message_size(@backlog.bytes()) else {
    @pass_over(1)
    return true
  }

  outcome = @outcome(size, is_quiet) else return false
  reports.push(@move_on(size, outcome))
  true
}

// How many bytes come before the next C3.
inline fn Receiver.noise_size(self) -> Size { @backlog.bytes().find_or_end(frame.first_byte) }

// Whether too few bytes have come to judge a lead. On a quiet line, part of one is just a bad one.
inline fn Receiver.is_waiting_for_lead(self, is_quiet: Bool) -> Bool {
  @backlog.bytes().size < lead_size and (not is_quiet or @backlog.bytes().is_empty())
}

// What becomes of the frame that the backlog starts with, given the size in its lead. Returns none
// if that has to wait for more bytes.
inline fn Receiver.outcome(edit self, size: MessageSize, is_quiet: Bool) -> Outcome? {
  spec verdict = search.verdict((old self).line([], is_quiet), old @offset)
  claim if frame.message_size((old @backlog).bytes()) == size {
    if result is some(outcome) { outcome.verdict() == verdict } else { verdict is :unsettled }
  }

  if size > @limit { return :too_large }
  if @backlog.bytes().size >= lead_size + size { return opened(edit @backlog, lead_size + size) }
  if is_quiet { :cut_short } else { none }
}

// Checks the message of the frame that the backlog starts with, which ends at `end`.
fn opened(edit backlog: Backlog, end: Size) -> Outcome {
  require frame.head_size <= end <= backlog.bytes().size
  claim backlog.bytes() == (old backlog).bytes() and backlog.stored() == (old backlog).stored()

  spec bytes = (old backlog).bytes()[14..end]
  claim result.verdict()
    == if message.is_intact(bytes) {
      Verdict.delivered(bytes.load_be16(8), bytes[10..])
    } else {
      Verdict.damaged
    }

  checksum = backlog.sum(lead_size + message.checksum_size, end)
  contents = message.open_summed(backlog.bytes()[lead_size..end], checksum) catch _ {
    return :damaged
  }

  :delivered(contents.hops, contents.payload)
}

// Moves to where the search goes on after that frame, and returns the frame's report.
inline fn Receiver.move_on(edit self, size: MessageSize, take outcome: Outcome) -> Report {
  offset = @offset

  // An undelivered frame may have lost bytes, so the next one could start anywhere inside it.
  if outcome is :delivered(_, _) { @advance(lead_size + size) } else { @pass_over(1) }
  Report { offset, outcome }
}

fn Receiver.pass_over(edit self, count: Size) {
  @advance(count)
  @passed_over += count
}

fn Receiver.advance(edit self, count: Size) {
  @backlog.drop(count)
  @offset += count
}
