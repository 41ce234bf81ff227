// Sums with the modular reduction put off for as long as overflow is impossible.
//
// rows.stet sums a few kilobytes at a time, in lanes of 32 bits. Those sums are joined in 64 bits,
// and only after a run, when 64 bits could be full, are they reduced.

import ./plain
import ./rows { Totals }
import ./relaysum { Checksum, Sum, modulus }

pub const max_run = 363_898_415

// The most that the second sum can be after `count` bytes, if neither sum was above `start` before.
spec fn worst_high(start: Int, count: Int) -> Int {
  start * (count + 1) + 255 * count * (count + 1) / 2
}

// A run is the longest that's short enough for its sums.
pub proof fn limits_match_the_widths() {
  claim worst_high(modulus - 1, max_run) < 1 << 64 <= worst_high(modulus - 1, max_run + 1)
}

// Tests pass a short `run_size`, so that a small message takes several runs.
pub type RunSize = Int where 1 <= it <= max_run

// Below this size, other cores save little more than it takes to wake them.
const min_shared_size = 1 << 20

const share_count = 64

// Sums on the caller's thread.
pub inline fn extended(start: Checksum, bytes: [u8]) -> Checksum {
  tested claim same as plain.extended

  if bytes.size > rows.max_stretch { return extended_in_runs(start, bytes, run_totals) }
  reduced(joined(unreduced(start), rows.stretch_totals(bytes), bytes.size))
}

// Shares a long message among the cores, since one alone can't read memory at its full speed.
pub inline fn extended_on_cores(start: Checksum, bytes: [u8]) -> Checksum {
  tested claim same as plain.extended

  if bytes.size < min_shared_size { return extended(start, bytes) }
  extended_in_runs(start, bytes, shared_run_totals)
}

fn extended_in_runs(
  start: Checksum,
  bytes: [u8],
  totals_of: fn([u8]) -> Totals,
  run_size: RunSize = max_run,
) -> Checksum {
  var checksum = start
  for run in bytes.chunks(run_size) {
    checksum = reduced(joined(unreduced(checksum), totals_of(run), run.size))
  }

  checksum
}

inline fn unreduced(checksum: Checksum) -> Totals {
  Totals { low: checksum.low, high: checksum.high }
}

inline fn reduced(totals: Totals) -> Checksum {
  Checksum { low: Sum(totals.low % modulus), high: Sum(totals.high % modulus) }
}

// Returns the sums of two pieces in a row. Each byte of the back adds the front's first sum to the
// second once more.
inline fn joined(front: Totals, back: Totals, back_size: Size) -> Totals {
  Totals { low: front.low + back.low, high: front.high + front.low * u64(back_size) + back.high }
}

fn run_totals(run: [u8]) -> Totals {
  var totals = Totals { low: 0, high: 0 }
  blocks_end = run.size - run.size % rows.block_size
  for at in 0..blocks_end by rows.block_size {
    totals = joined(totals, rows.block_totals(run[at..at + rows.block_size]), rows.block_size)
  }

  for stretch in run[blocks_end..].chunks(rows.max_stretch) {
    totals = joined(totals, rows.stretch_totals(stretch), stretch.size)
  }

  totals
}

// Each share but the last is a whole number of blocks.
fn shared_run_totals(run: [u8]) -> Totals {
  require run.size > 0

  share_size = run.size.ceil_div(share_count).round_up(rows.block_size)
  var shares = [Totals { low: 0, high: 0 }; share_count]
  edit used = shares[..run.size.ceil_div(share_size)]
  used.parallel_each((i, edit share) => { share = run_totals(run.chunk_up_to(i, share_size)) })

  var totals = Totals { low: 0, high: 0 }
  for i, share in used {
    totals = joined(totals, share, run.chunk_up_to(i, share_size).size)
  }

  totals
}
