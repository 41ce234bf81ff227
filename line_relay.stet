// A relay for a line that may lose bytes. It passes on exactly the frames that a receiver would
// deliver, so it reads each payload to check it, which the other relays never do.

pub module

import ./frame
import ./message
import ./receiver { Receiver }

// `send` has the whole frame to pass on. The other cases say why a frame doesn't go on.
pub type Outcome = send(List<u8>) | too_many_hops | too_large | damaged | cut_short

// `offset` is where the frame's lead starts in the stream that came in.
pub data Report { offset: Int, outcome: Outcome }

pub type LineRelay { pub readonly receiver: Receiver }

// `limit` is the size of the largest message that it passes on, which counts the header.
pub fn LineRelay.new(limit: Size) -> LineRelay { LineRelay { receiver: Receiver.new(limit) } }

// Takes the stream's next piece, and returns the reports that it settles.
pub fn LineRelay.receive(edit self, piece: [u8]) -> List<Report> {
  relayed(@receiver.receive(piece))
}

// Says that the line has gone quiet. Returns the remaining reports, and keeps no bytes.
pub fn LineRelay.quiet(edit self) -> List<Report> { relayed(@receiver.quiet()) }

fn relayed(take received: List<receiver.Report>) -> List<Report> {
  var reports = List<Report>()
  reports.reserve_exact(received.size)

  // Taking them frees each payload as soon as its frame is made.
  for report in take received {
    reports.push(Report { offset: report.offset, outcome: outcome_for(report.outcome) })
  }

  reports
}

fn outcome_for(received: receiver.Outcome) -> Outcome {
  match received {
    :delivered(message.max_hops, _) => :too_many_hops
    :delivered(hops, payload) => :send(frame_after(hops + 1, payload))
    :too_large => :too_large
    :damaged => :damaged
    :cut_short => :cut_short
  }
}

fn frame_after(hops: u16, payload: [u8]) -> List<u8> {
  bytes = message.seal_after(hops, payload)
  frame.wrap(bytes) catch _ { panic("a message that came in a frame fits in one") }
}
