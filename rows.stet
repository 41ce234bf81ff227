// Sums bytes in vector lanes, starting from zero and without reducing.
//
// Both sums are dot products. The first weighs every byte by 1, and the second weighs the last byte
// by 1, the one before it by 2, and so on. The ranges and invariants here let the compiler leave
// out the overflow guards, which would cost more than the sums do.

import ./dots
import ./parts { Weight }
import ./plain { weighted, weighted_join }

const row_size = 64

// A dot product leaves one sum in a lane for every four bytes.
const lane_count = row_size / 4

// A stretch is short enough that its sums fit in 32 bits.
pub const max_stretch = 2048

// Reading this far ahead makes a stretch that isn't in the cache about a quarter quicker to sum.
const prefetch_distance = 4096

// The two sums of some bytes, before they are reduced.
pub data Totals { low: u64, high: u64 }

// A block is read as four streams side by side, each a page long. One core gets bytes from
// memory faster that way than in a single stream.
const stream_rows = 64
const stream_size = stream_rows * row_size

pub const block_size = 4 * stream_size

// The most that a row can put in a lane of each sum.
const max_row_low = 4 * 255
const max_row_high = max_row_low * row_size

type Row = [u8; row_size]
type Flag = i8 where 0 <= it <= 1
type RowLow = i32 where 0 <= it <= max_row_low
type RowHigh = i32 where 0 <= it <= max_row_high

// The two sums of one row, spread over the lanes.
data RowSums { low: [RowLow; lane_count], high: [RowHigh; lane_count] }

// Bounds on how fast a lane of each sum grows, for each byte of a stretch.
const low_per_byte = 16
const high_per_byte = 40_000

type HighStep = i32 where 0 <= it <= high_per_byte * row_size

const part_size = row_size / parts.count
const part_weights: List<Weight> = parts.weights(part_size)

// From an offset of `row_size - n`, these weigh just the first `n` bytes of a row.
const sliding_weights: List<Weight> =
  List.filled_by(2 * row_size, k => Weight(max(row_size - k, 0)))

pub simd fn stretch_totals(bytes: [u8]) -> Totals {
  require bytes.size <= max_stretch
  claim result.low < 1 << 20, result.high < 1 << 31
  claim result.low == bytes.sum(), result.high == weighted(bytes)

  if bytes.size < part_size { return totals_by_byte(bytes) }

  // The first row takes the odd bytes, so that all the others are whole.
  first_size = (bytes.size - 1) % row_size + 1
  first = first_row_sums(bytes, first_size)

  var low = [i32(0); lane_count], high = [i32(0); lane_count], at = first_size
  for k in 0..lane_count { (low[k], high[k]) = (first.low[k], first.high[k]) }
  while at + row_size <= bytes.size {
    invariant all_at_most(low, low_per_byte * (at + row_size))
    invariant all_at_most(high, high_per_byte * (at + row_size))
    invariant (bytes.size - at) % row_size == 0 and at <= bytes.size

    // Between them, the lanes hold the two sums of the bytes so far.
    invariant low.sum() == bytes[..at].sum()
    invariant high.sum() == weighted(bytes[..at])

    proof dots.counting_down(bytes[at..at + row_size], sliding_weights, row_size, row_size)
    proof weighted_join(bytes[..at], bytes[at..at + row_size])
    bytes.prefetch(at + prefetch_distance)
    added = row_sums(row_at(bytes, at), sliding_weights)
    var step: [HighStep; lane_count] = [0; lane_count]
    for k in 0..lane_count { step[k] = low[k] * row_size + added.high[k] }
    for k in 0..lane_count { high[k] += step[k] }
    for k in 0..lane_count { low[k] += added.low[k] }
    at += row_size
  }

  Totals { low: total(low, 1 << 16), high: total(high) }
}

pub simd fn block_totals(block: [u8]) -> Totals {
  require block.size == block_size
  claim result.low == block.sum(), result.high == weighted(block)

  // In the second sum, a byte counts by its place `within` its row, and once more for each byte of
  // the `later_rows` of its stream, and of the `later_streams`.
  var low = [i32(0); lane_count], within = [i32(0); lane_count]
  var later_rows = [i32(0); lane_count], later_streams = [i32(0); lane_count]
  for row in 0..stream_rows {
    // These bounds spare the proof that no lane overflows a long search.
    invariant all_at_most(low, 4 * max_row_low * row)
      and all_at_most(within, 4 * max_row_high * row)
    invariant all_at_most(later_rows, 4 * max_row_low * stream_rows * row)
    invariant all_at_most(later_streams, 6 * max_row_low * row)
    invariant are_block_sums(
      block,
      row,
      low.sum(),
      within.sum() + later_rows.sum() * row_size,
      later_streams.sum(),
    )

    proof next_row(block, row, 0)
    proof next_row(block, row, 1)
    proof next_row(block, row, 2)
    proof next_row(block, row, 3)
    a = streamed_row_sums(block, row * row_size)
    b = streamed_row_sums(block, row * row_size + stream_size)
    c = streamed_row_sums(block, row * row_size + 2 * stream_size)
    d = streamed_row_sums(block, row * row_size + 3 * stream_size)
    spec was = (low.sum(), within.sum(), later_rows.sum(), later_streams.sum())
    for k in 0..lane_count { later_rows[k] += low[k] }
    for k in 0..lane_count { low[k] += a.low[k] + b.low[k] + c.low[k] + d.low[k] }
    for k in 0..lane_count { within[k] += a.high[k] + b.high[k] + c.high[k] + d.high[k] }
    for k in 0..lane_count { later_streams[k] += 3 * a.low[k] + 2 * b.low[k] + c.low[k] }

    // Adding lane by lane adds the lanes' totals. Without these, the proof takes a long search.
    prove low.sum() == was.0 + a.low.sum() + b.low.sum() + c.low.sum() + d.low.sum()
    prove within.sum() == was.1 + a.high.sum() + b.high.sum() + c.high.sum() + d.high.sum()
    prove later_rows.sum() == was.2 + was.0
    prove later_streams.sum() == was.3 + 3 * a.low.sum() + 2 * b.low.sum() + c.low.sum()
  }

  // The block is its four streams, one after another.
  proof weighted_join(block[..stream_size], block[stream_size..2 * stream_size])
  proof weighted_join(block[..2 * stream_size], block[2 * stream_size..3 * stream_size])
  proof weighted_join(block[..3 * stream_size], block[3 * stream_size..])
  Totals {
    low: total(low),
    high: total(within) + total(later_rows) * row_size + total(later_streams) * stream_size,
  }
}

// Whether these are the sums of the first rows of all four streams.
spec fn are_block_sums(
  block: [u8],
  row_count: Int,
  low: Int,
  high: Int,
  later_streams: Int,
) -> Bool {
  require block.size == block_size, 0 <= row_count <= stream_rows

  (a, b) = (stream_so_far(block, row_count, 0), stream_so_far(block, row_count, 1))
  (c, d) = (stream_so_far(block, row_count, 2), stream_so_far(block, row_count, 3))
  low == a.sum() + b.sum() + c.sum() + d.sum()
    and high == weighted(a) + weighted(b) + weighted(c) + weighted(d)
    and later_streams == 3 * a.sum() + 2 * b.sum() + c.sum()
}

// The first rows of one of a block's streams.
spec fn stream_so_far(block: [u8], row_count: Int, stream: Int) -> [u8] {
  require block.size == block_size, 0 <= row_count <= stream_rows, 0 <= stream < 4

  block[stream * stream_size..stream * stream_size + row_count * row_size]
}

// What one more row adds to a stream's two sums.
proof fn next_row(block: [u8], row: Int, stream: Int) {
  require block.size == block_size, 0 <= row < stream_rows, 0 <= stream < 4

  spec at = row * row_size + stream * stream_size
  spec before = stream_so_far(block, row, stream)
  spec after = stream_so_far(block, row + 1, stream)
  claim after.sum() == before.sum() + block[at..at + row_size].sum()
  claim weighted(after)
    == weighted(before) + before.sum() * row_size + weighted(block[at..at + row_size])

  weighted_join(before, block[at..at + row_size])
}

// Sums the first `first_size` bytes, by a read that stays inside the slice.
inline fn first_row_sums(bytes: [u8], first_size: Size) -> RowSums {
  require bytes.size >= part_size, first_size == (bytes.size - 1) % row_size + 1
  claim result.low.sum() == bytes[..first_size].sum()
  claim result.high.sum() == weighted(bytes[..first_size])

  if bytes.size < row_size {
    row = parts.gathered<part_size>(bytes)
    weights = part_weights[bytes.size * row_size..]
    prove parts.are_weights(weights, bytes.size, part_size)
    proof parts.counts_each_byte_once(row, weights, bytes, part_size)
    row_sums(row, weights)
  } else {
    weights = sliding_weights[row_size - first_size..]
    proof dots.counting_down(bytes[..row_size], weights, first_size, row_size)
    row_sums(row_at(bytes, 0), weights)
  }
}

// Also asks for the same row of the next block. That may be past the end of the slice, which helps
// a caller who sums a buffer in pieces.
inline fn streamed_row_sums(block: [u8], at: Size) -> RowSums {
  require at + row_size <= block.size
  claim result.low.sum() == block[at..at + row_size].sum()
  claim result.high.sum() == weighted(block[at..at + row_size])

  block.prefetch(at + block_size)
  proof dots.counting_down(block[at..at + row_size], sliding_weights, row_size, row_size)
  row_sums(row_at(block, at), sliding_weights)
}

spec fn all_at_most(lanes: [i32; lane_count], limit: Int) -> Bool {
  every k in 0..lane_count { 0 <= lanes[k] <= limit }
}

inline fn totals_by_byte(bytes: [u8]) -> Totals {
  require bytes.size < part_size
  claim result.low == bytes.sum(), result.high == weighted(bytes)

  var low: u64 = 0, high: u64 = 0
  for byte in bytes {
    low += byte
    high += low
  }

  Totals { low, high }
}

inline fn row_at(bytes: [u8], at: Size) -> Row {
  require at + row_size <= bytes.size
  claim result[..] == bytes[at..at + row_size]

  var row = [u8(0); row_size]
  for k in 0..row_size { row[k] = bytes[at + k] }
  row
}

// A byte whose weight is 0 is left out of both sums.
inline fn row_sums(row: Row, weights: [Weight]) -> RowSums {
  require weights.size >= row_size
  claim result.low.sum() == dots.counted(row, weights, row_size)
  claim result.high.sum() == dots.weighed(row, weights, row_size)

  var weighed: [Weight; row_size] = [0; row_size], counted: [Flag; row_size] = [0; row_size]
  for k in 0..row_size { weighed[k] = weights[k] }
  for k in 0..row_size { counted[k] = min(weighed[k], 1) }

  var sums = RowSums { low: [0; lane_count], high: [0; lane_count] }
  for k in 0..lane_count { sums.low[k] = dot(row, k, i => counted[i]) }
  for k in 0..lane_count { sums.high[k] = dot(row, k, i => weighed[i]) }
  sums
}

// The compiler turns this, for all the lanes together, into one instruction where there is one.
inline fn dot(row: Row, lane: Int, weight: fn(Int) -> i8) -> i32 {
  require 0 <= lane < lane_count

  at = 4 * lane
  i32(row[at]) * i32(weight(at))
    + i32(row[at + 1]) * i32(weight(at + 1))
    + i32(row[at + 2]) * i32(weight(at + 2))
    + i32(row[at + 3]) * i32(weight(at + 3))
}

// Adds up lanes that are each below the limit.
inline fn total(lanes: [i32; lane_count], limit: Int = 1 << 27) -> u64 {
  require limit <= 1 << 27, every k in 0..lane_count { 0 <= lanes[k] < limit }
  claim result < lane_count * limit
  claim result == lanes.sum()

  var sum: i32 = 0
  for k in 0..lane_count {
    invariant 0 <= sum <= k * (limit - 1)

    sum += lanes[k]
  }

  u64(sum)
}
