// The rules for a receiver's calls. They tie those to one search of the whole stream, and
// search_laws.stet says what such a search finds.

import relaysum/receiver { Receiver, Report, as_findings, has_searched }
import relaysum/search { findings, stop }
import relaysum/search_laws { search_resumes }

// However bytes are cut into pieces, the reports and the count are those of one search of them all.
pub fn receive_in_pieces(edit receiver: Receiver, bytes: [u8], sizes: [Size]) -> List<Report> {
  claim has_searched(old receiver, receiver, (old receiver).line(bytes, is_quiet: false), result)

  spec line = receiver.line(bytes, is_quiet: false)
  spec start = receiver.position()
  var reports = List<Report>(), given = 0
  for size in sizes {
    // What's been reported and what's left make up the one search.
    invariant 0 <= given <= bytes.size and receiver.line(bytes[given..], is_quiet: false) == line
    invariant as_findings(reports) + findings(line, receiver.position()) == findings(line, start)
    invariant stop(line, receiver.position()) == stop(line, start)

    piece = bytes[given..].first_items(size)
    proof search_resumes(receiver.line(piece, is_quiet: false), line, receiver.position())
    reports.append(receiver.receive(piece))
    given += piece.size
  }

  reports.append(receiver.receive(bytes[given..]))
  reports
}

// The same holds if the line then goes quiet.
pub fn receive_until_quiet(edit receiver: Receiver, bytes: [u8], sizes: [Size]) -> List<Report> {
  spec line = (old receiver).line(bytes, is_quiet: true)
  claim has_searched(old receiver, receiver, line, result)

  proof search_resumes(receiver.line(bytes, is_quiet: false), line, receiver.position())
  var reports = receive_in_pieces(edit receiver, bytes, sizes)
  reports.append(receiver.quiet())
  reports
}
