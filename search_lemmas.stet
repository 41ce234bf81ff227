// Facts about the search that the package's own code cites. They aren't part of its definition.
//
// They'd suit search_laws.stet, but importers know them as `search.noise_is_passed_over` and so on.

part of search

// The search can go straight to the next C3, as a receiver does.
pub proof fn noise_is_passed_over(line: Line, at: Int, end: Int) {
  require 0 <= at <= end <= line.stream.size, every i in at..end { line.stream[i] != 0xc3 }
  decreases end - at
  claim findings(line, at) == findings(line, end) and stop(line, at) == stop(line, end)
  claim passed_over(line, at) == end - at + passed_over(line, end)

  if at < end { noise_is_passed_over(line, at + 1, end) }
}

// Whether what's delivered, if anything, is small enough to be framed again.
pub spec fn Verdict.fits_a_frame(self) -> Bool {
  if self is :delivered(_, payload) { 10 + payload.size <= 4_294_967_291 } else { true }
}

// A `LineRelay` frames each delivery again, and this is why that never fails.
pub proof fn deliveries_fit_a_frame(line: Line, at: Int) {
  decreases max(line.stream.size - at, 0)
  claim every finding in findings(line, at) { finding.verdict.fits_a_frame() }

  if verdict(line, at) is not :unsettled { deliveries_fit_a_frame(line, next(line, at)) }
}
