// The definition of a receiver's search, over the whole stream. Only proofs use it.

pub module

part search_lemmas

import ./frame { has_good_lead }
import ./message { is_intact }

// The line as a receiver sees it: every byte that has come so far, the receiver's limit, and
// whether the line has now gone quiet.
pub spec data Line { stream: List<u8>, limit: Int, is_quiet: Bool }

// What the search makes of one offset. A delivered frame has its hop count and its payload.
pub spec type Verdict =
  | unsettled
  | no_lead
  | too_large
  | cut_short
  | damaged
  | delivered(Int, List<u8>)

pub spec data Finding { offset: Int, verdict: Verdict }

// Where a frame that starts at `at` ends, going by its lead.
pub spec fn frame_end(line: Line, at: Int) -> Int {
  at
    + 14
    + if 0 <= at <= line.stream.size - 14 { Int(line.stream[at..at + 14].load_be32(2)) } else { 0 }
}

pub spec fn verdict(line: Line, at: Int) -> Verdict {
  opaque

  claim if result is not :unsettled { 0 <= at < line.stream.size }
  claim if result is :delivered(_, _) { frame_end(line, at) <= line.stream.size }

  // Only the start of one frame within the limit is ever waited for.
  claim if result is :unsettled and 0 <= at < line.stream.size {
    not line.is_quiet and line.stream.size - at < 14 + max(line.limit, 0)
  }

  if not (0 <= at < line.stream.size) { return :unsettled }
  if line.stream[at] != 0xc3 { return :no_lead }
  if line.stream.size < at + 14 {
    return if line.is_quiet { :no_lead } else { :unsettled }
  }

  if not has_good_lead(line.stream[at..at + 14]) { return :no_lead }

  end = frame_end(line, at)
  if end - (at + 14) > line.limit { return :too_large }
  if line.stream.size < end {
    return if line.is_quiet { :cut_short } else { :unsettled }
  }

  bytes = line.stream[at + 14..end]
  if is_intact(bytes) { :delivered(bytes.load_be16(8), bytes[10..]) } else { :damaged }
}

// Where the search goes on, once `at` is settled.
pub spec fn next(line: Line, at: Int) -> Int {
  claim result > at

  if verdict(line, at) is :delivered(_, _) { frame_end(line, at) } else { at + 1 }
}

// What a search from `at` reports.
pub spec fn findings(line: Line, at: Int) -> [Finding] {
  decreases max(line.stream.size - at, 0)

  match verdict(line, at) {
    :unsettled => []
    :no_lead => findings(line, next(line, at))
    else => [Finding { offset: at, verdict: verdict(line, at) }] + findings(line, next(line, at))
  }
}

// Where that search stops.
pub spec fn stop(line: Line, at: Int) -> Int {
  decreases max(line.stream.size - at, 0)
  claim result >= at and verdict(line, result) is :unsettled

  if verdict(line, at) is :unsettled { at } else { stop(line, next(line, at)) }
}

// How many bytes it passes over.
pub spec fn passed_over(line: Line, at: Int) -> Int {
  decreases max(line.stream.size - at, 0)

  match verdict(line, at) {
    :unsettled => 0
    :delivered(_, _) => passed_over(line, next(line, at))
    else => 1 + passed_over(line, next(line, at))
  }
}
