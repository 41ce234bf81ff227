// The laws of a receiver's search, which search.stet defines. Each call of a receiver is proved to
// follow that search, and proved/receiving.stet shows the same of any run of calls.

pub module

import ./frame { has_good_lead }
import ./message { is_intact }
import ./search { Finding, Line, findings, frame_end, next, passed_over, stop, verdict }

// Whether `early` is this line as it was at some time before it went quiet.
pub spec fn is_earlier(early: Line, line: Line) -> Bool {
  not early.is_quiet and early.limit == line.limit and early.stream.is_prefix_of(line.stream)
}

// Neither more bytes nor a quiet line changes a verdict that's settled.
proof fn verdict_is_final(early: Line, line: Line, at: Int) {
  require is_earlier(early, line), verdict(early, at) is not :unsettled
  claim verdict(line, at) == verdict(early, at) and next(line, at) == next(early, at)
}

// So searching part of a stream, and going on from where that stopped, is one search of it all.
pub proof fn search_resumes(early: Line, line: Line, at: Int) {
  require is_earlier(early, line)
  decreases max(early.stream.size - at, 0)
  claim findings(line, at) == findings(early, at) + findings(line, stop(early, at))
  claim stop(line, at) == stop(line, stop(early, at))
  claim passed_over(line, at) == passed_over(early, at) + passed_over(line, stop(early, at))

  if verdict(early, at) is not :unsettled {
    verdict_is_final(early, line, at)
    search_resumes(early, line, next(early, at))
  }
}

// Whether these bytes of the stream are one whole frame within the limit, whose message is intact.
pub spec fn is_intact_frame(line: Line, at: Int, end: Int) -> Bool {
  opaque

  0 <= at
    and at + 14 <= end <= line.stream.size
    and has_good_lead(line.stream[at..at + 14])
    and line.stream[at..at + 14].load_be32(2) == end - at - 14 <= line.limit
    and is_intact(line.stream[at + 14..end])
}

// Whether what's delivered here, if anything, is just what an intact frame at its offset holds.
pub spec fn is_genuine(line: Line, finding: Finding) -> Bool {
  opaque

  :delivered(hops, payload) = finding.verdict else return true
  (at, end) = (finding.offset, finding.offset + 24 + payload.size)
  is_intact_frame(line, at, end)
    and hops == line.stream[at + 14..end].load_be16(8)
    and payload == line.stream[at + 24..end]
}

pub proof fn only_intact_frames_are_delivered(line: Line, at: Int) {
  decreases max(line.stream.size - at, 0)
  claim every finding in findings(line, at) { is_genuine(line, finding) }

  if verdict(line, at) is not :unsettled { only_intact_frames_are_delivered(line, next(line, at)) }
}

// Whether this is the delivery of a frame that the byte at `offset` is part of.
pub spec fn covers(finding: Finding, offset: Int) -> Bool {
  finding.verdict is :delivered(_, payload)
    and finding.offset <= offset < finding.offset + 24 + payload.size
}

// Offsets rise, so no frame is reported twice, and none is reported from inside a delivered one.
pub proof fn reports_are_in_order(line: Line, at: Int) {
  decreases max(line.stream.size - at, 0)

  spec all = findings(line, at)
  claim every finding in all { finding.offset >= at }
  claim every j in 0..all.size {
    every i in 0..j {
      all[i].offset < all[j].offset and not covers(all[i], all[j].offset)
    }
  }

  if verdict(line, at) is not :unsettled { reports_are_in_order(line, next(line, at)) }
}

// Once the line is quiet, each intact frame has been delivered, or starts inside one that has.
pub proof fn no_intact_frame_is_missed(line: Line, at: Int, start: Int, end: Int) {
  require line.is_quiet, 0 <= at <= start, is_intact_frame(line, start, end)
  decreases start - at
  claim any finding in findings(line, at) { covers(finding, start) }

  if next(line, at) <= start { no_intact_frame_is_missed(line, next(line, at), start, end) }
}

pub spec fn delivered_size(finding: Finding) -> Int {
  if finding.verdict is :delivered(_, payload) { 24 + payload.size } else { 0 }
}

// Each byte that the search has got past was either passed over or in a delivered frame.
pub proof fn every_byte_is_counted(line: Line, at: Int) {
  decreases max(line.stream.size - at, 0)
  claim passed_over(line, at) + findings(line, at).sum(finding => delivered_size(finding))
    == stop(line, at) - at

  if verdict(line, at) is not :unsettled { every_byte_is_counted(line, next(line, at)) }
}
