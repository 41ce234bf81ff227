// Sums with the modular reduction put off for as long as overflow is impossible.
//
// rows.stet sums a few kilobytes at a time, in lanes of 32 bits. Those sums are joined in 64 bits,
// and only after a run, when 64 bits could be full, are they reduced.

import ./plain { weighted, weighted_join }
import ./rows { Totals }
import ./relaysum { Checksum, Sum, modulus }

pub const max_run = 363_898_415

// The most that the second sum can be after `count` bytes, if neither sum was above `start` before.
spec fn worst_high(start: Int, count: Int) -> Int {
  start * (count + 1) + 255 * count * (count + 1) / 2
}

// A run is the longest that's short enough for its sums.
pub proof fn limits_match_the_widths() {
  claim worst_high(modulus - 1, max_run) < 1 << 64 <= worst_high(modulus - 1, max_run + 1)
}

// So nothing overflows in a run, or in the start of one, whatever its bytes are.
proof fn run_fits(start: Checksum, bytes: [u8]) {
  require bytes.size <= max_run
  claim start.low + bytes.sum() < 1 << 64
  claim start.high + start.low * bytes.size + weighted(bytes) < 1 << 64

  high_is_at_most_worst(start, bytes)

  // No run is worse than the formula's, and that one fits.
  limits_match_the_widths()
}

// Bytes of 255 after the largest sums are the worst case.
proof fn high_is_at_most_worst(start: Checksum, bytes: [u8]) {
  claim start.high + start.low * bytes.size + weighted(bytes) <= worst_high(modulus - 1, bytes.size)

  if bytes.size > 0 { high_is_at_most_worst(start, bytes[..bytes.size - 1]) }
}

// Whether these are the bytes' two sums, with no reduction at all.
spec fn are_exact(totals: Totals, bytes: [u8]) -> Bool {
  totals.low == bytes.sum() and totals.high == weighted(bytes)
}

// Whether reducing the exact sums just once, after all the bytes, would give `after`.
spec fn is_extended(before: Checksum, after: Checksum, bytes: [u8]) -> Bool {
  after.low == (before.low + bytes.sum()) % modulus
    and after.high == (before.high + before.low * bytes.size + weighted(bytes)) % modulus
}

// Reducing between two runs changes nothing.
proof fn extensions_join(
  start: Checksum,
  middle: Checksum,
  last: Checksum,
  front: [u8],
  back: [u8],
) {
  require is_extended(start, middle, front), is_extended(middle, last, back)
  claim is_extended(start, last, front + back)

  weighted_join(front, back)
}

// Tests pass a short `run_size`, so that a small message takes several runs.
pub type RunSize = Int where 1 <= it <= max_run

// Below this size, other cores save little more than it takes to wake them.
const min_shared_size = 1 << 20

const share_count = 64

// Sums on the caller's thread.
pub inline fn extended(start: Checksum, bytes: [u8]) -> Checksum {
  claim is_extended(start, result, bytes)
  claim same as plain.extended

  if bytes.size > rows.max_stretch { return extended_in_runs(start, bytes, run_totals) }
  reduced(joined(unreduced(start), rows.stretch_totals(bytes), bytes.size))
}

// Shares a long message among the cores, since one alone can't read memory at its full speed.
pub inline fn extended_on_cores(start: Checksum, bytes: [u8]) -> Checksum {
  claim is_extended(start, result, bytes)
  claim same as plain.extended

  if bytes.size < min_shared_size { return extended(start, bytes) }
  extended_in_runs(start, bytes, shared_run_totals)
}

fn extended_in_runs(
  start: Checksum,
  bytes: [u8],
  totals_of: fn([u8]) -> Totals,
  run_size: RunSize = max_run,
) -> Checksum {
  claim is_extended(start, result, bytes)

  var checksum = start
  spec var done = 0
  for run in bytes.chunks(run_size) {
    invariant 0 <= done <= bytes.size
      and _rest.remaining().flat_map(piece => piece) == bytes[done..]
    invariant is_extended(start, checksum, bytes[..done])

    proof run_fits(checksum, run)
    next = reduced(joined(unreduced(checksum), totals_of(run), run.size))
    proof extensions_join(start, checksum, next, bytes[..done], run)
    checksum = next
    spec done += run.size
  }

  checksum
}

inline fn unreduced(checksum: Checksum) -> Totals {
  Totals { low: checksum.low, high: checksum.high }
}

inline fn reduced(totals: Totals) -> Checksum {
  Checksum { low: Sum(totals.low % modulus), high: Sum(totals.high % modulus) }
}

// Returns the sums of two pieces in a row. Each byte of the back adds the front's first sum to the
// second once more.
inline fn joined(front: Totals, back: Totals, back_size: Size) -> Totals {
  Totals { low: front.low + back.low, high: front.high + front.low * u64(back_size) + back.high }
}

fn run_totals(run: [u8]) -> Totals {
  proved require run.size <= max_run
  claim are_exact(result, run)
  claim never panics

  var totals = Totals { low: 0, high: 0 }
  blocks_end = run.size - run.size % rows.block_size
  spec var done = 0
  for at in 0..blocks_end by rows.block_size {
    invariant done == at and are_exact(totals, run[..done])

    proof next_piece(run, done, done + rows.block_size)
    spec done += rows.block_size
    totals = joined(totals, rows.block_totals(run[at..at + rows.block_size]), rows.block_size)
  }

  for stretch in run[blocks_end..].chunks(rows.max_stretch) {
    invariant 0 <= done <= run.size and _rest.remaining().flat_map(piece => piece) == run[done..]
    invariant are_exact(totals, run[..done])

    proof next_piece(run, done, done + stretch.size)
    spec done += stretch.size
    totals = joined(totals, rows.stretch_totals(stretch), stretch.size)
  }

  totals
}

// Each share but the last is a whole number of blocks.
fn shared_run_totals(run: [u8]) -> Totals {
  require run.size > 0
  proved require run.size <= max_run
  claim are_exact(result, run)
  claim never panics

  share_size = run.size.ceil_div(share_count).round_up(rows.block_size)
  var shares = [Totals { low: 0, high: 0 }; share_count]
  edit used = shares[..run.size.ceil_div(share_size)]
  used.parallel_each((i, edit share) => { share = run_totals(run.chunk_up_to(i, share_size)) })

  joined_shares(run, used, share_size)
}

// Joins the shares' sums in order.
inline fn joined_shares(run: [u8], shares: [Totals], share_size: Size) -> Totals {
  proved require run.size <= max_run
  proved require share_size > 0
    and (shares.size - 1) * share_size < run.size <= shares.size * share_size
  proved require every i, share in shares { are_exact(share, run.chunk_up_to(i, share_size)) }
  claim are_exact(result, run)
  claim never panics

  var totals = Totals { low: 0, high: 0 }
  for i, share in shares {
    // The shares so far cover the start of the run.
    invariant are_exact(totals, run[..min(i * share_size, run.size)])

    spec at = i * share_size
    spec end = min(at + share_size, run.size)
    prove are_exact(share, run[at..end]) and are_exact(totals, run[..at])
    proof next_piece(run, at, end)
    totals = joined(totals, share, run.chunk_up_to(i, share_size).size)
  }

  totals
}

// Joining the sums of a run's next piece gives exact sums, which fit.
proof fn next_piece(run: [u8], at: Int, end: Int) {
  require 0 <= at <= end <= run.size <= max_run
  claim run[..end].sum() == run[..at].sum() + run[at..end].sum() < 1 << 64
  claim weighted(run[..end])
    == weighted(run[..at]) + run[..at].sum() * (end - at) + weighted(run[at..end])
    < 1 << 64

  weighted_join(run[..at], run[at..end])
  run_fits(Checksum { low: 0, high: 0 }, run[..end])
}
