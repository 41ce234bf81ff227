// A relay for a line that may lose bytes. It passes on exactly the frames that a receiver would
// deliver, so it reads each payload to check it, which the other relays never do.

pub module

import ./frame
import ./message
import ./receiver { Receiver, as_findings }
import ./search { Finding, Line, Verdict }

// `send` has the whole frame to pass on. The other cases say why a frame doesn't go on.
pub type Outcome = send(List<u8>) | too_many_hops | too_large | damaged | cut_short

// `offset` is where the frame's lead starts in the stream that came in.
pub data Report { offset: Int, outcome: Outcome }

pub type LineRelay { pub readonly receiver: Receiver }

// The rule for one frame, given what a receiver makes of it.
pub spec fn is_outcome_for(verdict: Verdict, outcome: Outcome) -> Bool {
  opaque

  match outcome {
    :send(bytes) =>
      verdict is :delivered(hops, payload) and frame.is_frame_of(bytes, hops + 1, payload)
    :too_many_hops => verdict is :delivered(65_535, _)
    :too_large => verdict is :too_large
    :damaged => verdict is :damaged
    :cut_short => verdict is :cut_short
  }
}

pub spec fn are_reports_for(findings: [Finding], reports: [Report]) -> Bool {
  reports.size == findings.size and every i in 0..reports.size {
    reports[i].offset == findings[i].offset
      and is_outcome_for(findings[i].verdict, reports[i].outcome)
  }
}

// Whether a relay has searched this line as a receiver does, and kept the rule for each frame.
pub spec fn has_relayed(
  before: LineRelay,
  after: LineRelay,
  line: Line,
  reports: [Report],
) -> Bool {
  receiver.has_advanced(before.receiver, after.receiver, line)
    and are_reports_for(search.findings(line, before.receiver.position()), reports)
}

// `limit` is the size of the largest message that it passes on, which counts the header.
pub fn LineRelay.new(limit: Size) -> LineRelay {
  claim identical(result.receiver, Receiver.new(limit))

  LineRelay { receiver: Receiver.new(limit) }
}

// Takes the stream's next piece, and returns the reports that it settles.
pub fn LineRelay.receive(edit self, piece: [u8]) -> List<Report> {
  spec line = (old @receiver).line(piece, is_quiet: false)
  claim has_relayed(old self, self, line, result)
  claim terminates
  claim never panics except [receiver.offsets_ran_out]

  proof search.deliveries_fit_a_frame(line, @receiver.position())
  relayed(@receiver.receive(piece))
}

// Says that the line has gone quiet. Returns the remaining reports, and keeps no bytes.
pub fn LineRelay.quiet(edit self) -> List<Report> {
  spec line = (old @receiver).line([], is_quiet: true)
  claim has_relayed(old self, self, line, result)
  claim terminates
  claim never panics

  proof search.deliveries_fit_a_frame(line, @receiver.position())
  relayed(@receiver.quiet())
}

fn relayed(take received: List<receiver.Report>) -> List<Report> {
  proved require every finding in as_findings(received) { finding.verdict.fits_a_frame() }
  claim are_reports_for(as_findings(old received), result)

  var reports = List<Report>()
  reports.reserve_exact(received.size)

  // Taking them frees each payload as soon as its frame is made.
  for report in take received {
    reports.push(Report { offset: report.offset, outcome: outcome_for(report.outcome) })
  }

  reports
}

fn outcome_for(received: receiver.Outcome) -> Outcome {
  proved require received.verdict().fits_a_frame()
  claim is_outcome_for(received.verdict(), result)
  claim never panics

  match received {
    :delivered(message.max_hops, _) => :too_many_hops
    :delivered(hops, payload) => :send(frame_after(hops + 1, payload))
    :too_large => :too_large
    :damaged => :damaged
    :cut_short => :cut_short
  }
}

fn frame_after(hops: u16, payload: [u8]) -> List<u8> {
  bytes = message.seal_after(hops, payload)
  frame.wrap(bytes) catch _ { panic("a message that came in a frame fits in one") }
}
