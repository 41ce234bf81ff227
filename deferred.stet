// Sums with the modular reduction put off for as long as overflow is impossible.
//
// The bytes are read as rows of 32, and each column has its own two sums in a vector lane. The sums
// move to a wider type before they can overflow: from 16 bits after a tile, and from 32 bits after
// a block. Only after a run, when 64 bits could be full, are they reduced.

import ./plain
import ./rows { Totals }
import ./relaysum { Checksum, Sum, modulus }

const row_size = 32

// 22 rows would fit in 16 bits, but with 16 the multiplication after a tile is a shift.
const tile_rows = 16
const tile_size = tile_rows * row_size

const block_rows = 5803
const block_size = block_rows * row_size

pub const max_run = 363_898_415

const cache_line_size = 64

// Reading this far ahead makes a message that isn't in the cache about a third quicker to sum.
const prefetch_distance = 4096

// The most that the second sum can be after `count` bytes, if neither sum was above `start` before.
spec fn worst_high(start: Int, count: Int) -> Int {
  start * (count + 1) + 255 * count * (count + 1) / 2
}

// A tile is short enough for its sums, and a block and a run are the longest that are.
pub proof fn limits_match_the_widths() {
  claim worst_high(0, tile_rows) < 1 << 16
  claim worst_high(0, block_rows) < 1 << 32 <= worst_high(0, block_rows + 1)
  claim worst_high(modulus - 1, max_run) < 1 << 64 <= worst_high(modulus - 1, max_run + 1)
}

// Tests pass a short `run_size`, so that a small message takes several runs.
pub type RunSize = Int where 1 <= it <= max_run

pub inline fn extended(start: Checksum, bytes: [u8]) -> Checksum {
  tested claim same as plain.extended

  if bytes.size > rows.max_stretch { return extended_in_runs(start, bytes) }
  reduced(joined(unreduced(start), rows.stretch_totals(bytes), bytes.size))
}

fn extended_in_runs(start: Checksum, bytes: [u8], run_size: RunSize = max_run) -> Checksum {
  tested claim same as plain.extended

  var checksum = start
  for run in bytes.chunks(run_size) {
    checksum = reduced(joined(unreduced(checksum), run_totals(run), run.size))
  }

  checksum
}

inline fn unreduced(checksum: Checksum) -> Totals {
  Totals { low: checksum.low, high: checksum.high }
}

inline fn reduced(totals: Totals) -> Checksum {
  Checksum { low: Sum(totals.low % modulus), high: Sum(totals.high % modulus) }
}

// Returns the sums of two pieces in a row. Each byte of the back adds the front's first sum to the
// second once more.
inline fn joined(front: Totals, back: Totals, back_size: Size) -> Totals {
  Totals { low: front.low + back.low, high: front.high + front.low * u64(back_size) + back.high }
}

fn run_totals(run: [u8]) -> Totals {
  var totals = Totals { low: 0, high: 0 }
  rows_end = run.size - run.size % row_size
  for block in run[..rows_end].chunks(block_size) {
    totals = joined(totals, block_totals(block), block.size)
  }

  joined(totals, rows.stretch_totals(run[rows_end..]), run.size - rows_end)
}

// Sums a block of whole rows, starting from zero.
simd fn block_totals(block: [u8]) -> Totals {
  require block.size <= block_size, block.size % row_size == 0

  var low = [u32(0); row_size], high = [u32(0); row_size], at = 0
  while at + tile_size <= block.size {
    for line in 0..tile_size by cache_line_size { block.prefetch(at + prefetch_distance + line) }

    var tile_low = [u16(0); row_size], tile_high = [u16(0); row_size]
    for row in 0..tile_rows {
      for k in 0..row_size { tile_low[k] += block[at + row * row_size + k] }
      for k in 0..row_size { tile_high[k] += tile_low[k] }
    }

    for k in 0..row_size { high[k] += low[k] * tile_rows + tile_high[k] }
    for k in 0..row_size { low[k] += tile_low[k] }
    at += tile_size
  }

  while at + row_size <= block.size {
    for k in 0..row_size { low[k] += block[at + k] }
    for k in 0..row_size { high[k] += low[k] }
    at += row_size
  }

  // A lane has counted each byte once for each row from its own to the last. In the block, the byte
  // counts row_size times for each of those rows, less once for each column to its left.
  var totals = Totals { low: 0, high: 0 }
  for k in 0..row_size {
    totals.low += low[k]
    totals.high += u64(high[k]) * row_size - u64(low[k]) * u64(k)
  }

  totals
}
