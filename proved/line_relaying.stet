// The rules for a `LineRelay`.

import relaysum/frame
import relaysum/line_relay { LineRelay, Report, are_reports_for, has_relayed }
import relaysum/message
import relaysum/receiver { Receiver }
import relaysum/search { findings, passed_over }
import relaysum/search_laws { search_resumes }

// Each call reports just the frames that a receiver in the relay's place does.
pub fn call_both(edit relay: LineRelay, piece: [u8]?) -> (List<receiver.Report>, List<Report>) {
  claim are_reports_for(receiver.as_findings(result.0), result.1)

  var receiver = copy relay.receiver
  bytes = piece else return (receiver.quiet(), relay.quiet())
  (receiver.receive(bytes), relay.receive(bytes))
}

// However bytes are cut into pieces, the reports are those for one search of them all.
pub fn relay_in_pieces(edit relay: LineRelay, bytes: [u8], sizes: [Size]) -> List<Report> {
  spec line = (old relay).receiver.line(bytes, is_quiet: false)
  claim has_relayed(old relay, relay, line, result)
  claim terminates

  spec start = relay.receiver.position()
  spec var found = findings(line, start)[..0]
  var reports = List<Report>(), given = 0
  for size in sizes {
    // What's been found and what's left make up the one search.
    invariant 0 <= given <= bytes.size
      and relay.receiver.line(bytes[given..], is_quiet: false) == line
    invariant found + findings(line, relay.receiver.position()) == findings(line, start)
    invariant relay.receiver.passed_over + passed_over(line, relay.receiver.position())
      == (old relay).receiver.passed_over + passed_over(line, start)
    invariant are_reports_for(found, reports)

    piece = bytes[given..].first_items(size)
    spec early = relay.receiver.line(piece, is_quiet: false)
    proof search_resumes(early, line, relay.receiver.position())
    spec found = found + findings(early, relay.receiver.position())
    reports.append(relay.receive(piece))
    given += piece.size
  }

  reports.append(relay.receive(bytes[given..]))
  reports
}

// The same holds if the line then goes quiet.
pub fn relay_until_quiet(edit relay: LineRelay, bytes: [u8], sizes: [Size]) -> List<Report> {
  spec line = (old relay).receiver.line(bytes, is_quiet: true)
  claim has_relayed(old relay, relay, line, result)
  claim terminates

  proof search_resumes(relay.receiver.line(bytes, is_quiet: false), line, relay.receiver.position())
  var reports = relay_in_pieces(edit relay, bytes, sizes)
  reports.append(relay.quiet())
  reports
}

// The frame that's sent has the very bytes that relaying the one that came would leave.
pub fn is_sent_as_if_relayed(edit came: [u8], sent: [u8], hops: u16, payload: [u8]) -> Bool {
  proved require frame.is_frame_of(came, hops, payload), frame.is_frame_of(sent, hops + 1, payload)
  claim succeeds and result

  spec before = came
  _ = frame.relay(edit came)
  proof message.hop_is_intact_only_if_it_was(before[14..], came[14..])
  prove came[..6] == sent[..6]
  prove came.load_be64(6) == sent.load_be64(6)
  prove came[14..][8..] == sent[14..][8..]
  prove came[14..].load_be64(0) == sent[14..].load_be64(0)
  prove came[..14] == sent[..14]
  prove came[14..] == sent[14..]
  came == sent
}

// No good frame is lost or altered on its way through a relay to a receiver.
pub fn arrives_with_one_hop(payload: [u8], limit: Size) -> Bool {
  require 10 + payload.size <= min(limit, 4_294_967_291)
  claim succeeds and result

  var relay = LineRelay.new(limit), receiver = Receiver.new(limit)
  came = frame.wrap(message.seal(payload))
  proof lone_frame_is_delivered(relay.receiver.line(came, is_quiet: false), 0, payload)
  [report] = relay.receive(came) else return false
  :send(sent) = report.outcome else return false
  proof lone_frame_is_delivered(receiver.line(sent, is_quiet: false), 1, payload)
  [arrival] = receiver.receive(sent) else return false
  arrival.outcome is :delivered(1, arrived) and arrived == payload
}

// An importer can rely on `quiet` never panicking.
pub fn quiet(edit relay: LineRelay) -> List<Report> {
  claim never panics

  relay.quiet()
}

// Nor does `receive`, while the stream is too short for its offsets to run out.
pub fn relay_first_piece(piece: [u8], limit: Size) -> List<Report> {
  claim never panics

  var relay = LineRelay.new(limit)
  relay.receive(piece)
}

proof fn lone_frame_is_delivered(line: search.Line, hops: Int, payload: [u8]) {
  require line.stream.size <= Size.max_items(), line.stream.size - 14 <= line.limit
  require frame.is_frame_of(line.stream, hops, payload)
  claim findings(line, 0) == [search.Finding { offset: 0, verdict: :delivered(hops, payload) }]
}
