// Reads a few bytes into a vector without a branch on their number, which would be mispredicted
// whenever sizes vary.
//
// The bytes are read as four parts of one width. A part that would run past the end is moved back,
// and the bytes that it then shares with an earlier part get a weight of 0.

import ./dots
import ./plain { weighted }

pub const count = 4

// How many times a byte counts in the second sum of its row.
pub type Weight = i8 where 0 <= it <= 64

inline fn start(size: Size, part: Size, width: Size) -> Int {
  if part == count - 1 { size - width } else { min(part * width, size - width) }
}

pub inline fn gathered<width>(bytes: [u8]) -> [u8; count * width] {
  require width <= bytes.size
  claim if bytes.size <= count * width { is_gathered(result, bytes, width) }

  var row = [u8(0); count * width]
  for part in 0..count {
    at = start(bytes.size, part, width)
    for k in 0..width { row[part * width + k] = bytes[at + k] }
  }

  row
}

// Returns a row of weights for each size from 0 to that of a full row, one after another.
pub fn weights(width: Size) -> List<Weight> {
  row_size = count * width
  List.filled_by((row_size + 1) * row_size, i => {
    (size, part) = (i / row_size, i % row_size / width)
    at = start(size, part, width) + i % width
    if at >= part * width { Weight(size - at) } else { 0 }
  })
}

// Where in the bytes the row's item `k` comes from.
spec fn source(size: Int, width: Int, k: Int) -> Int {
  require width > 0

  min(k / width * width, size - width) + k % width
}

// Whether the row holds the four parts of these bytes.
pub spec fn is_gathered(row: [u8], bytes: [u8], width: Int) -> Bool {
  0 < width <= bytes.size <= count * width
    and row.size == count * width
    and every k in 0..count * width { row[k] == bytes.get(source(bytes.size, width, k)) }
}

// Whether these start with the row of weights for `size` bytes.
pub spec fn are_weights(weights: [Int], size: Int, width: Int) -> Bool {
  0 < width and weights.size >= count * width and every k in 0..count * width {
    at = source(size, width, k)
    weights[k] == if at >= k / width * width { size - at } else { 0 }
  }
}

// Each byte is counted once, by the first part that holds it. These are the two widths in use.
pub proof fn counts_each_byte_once(row: [u8], weights: [Int], bytes: [u8], width: Int) {
  require width == 4 or width == 16
  require is_gathered(row, bytes, width), are_weights(weights, bytes.size, width)
  claim dots.counted(row, weights, count * width) == bytes.sum()
  claim dots.weighed(row, weights, count * width) == weighted(bytes)

  counts_so_far(row, weights, bytes, width, count * width)
}

// How many of the bytes the row's first `k` items hold between them.
spec fn covered(size: Int, width: Int, k: Int) -> Int {
  require width > 0

  min(max(k / width * width, source(size, width, k)), size)
}

proof fn counts_so_far(row: [u8], weights: [Int], bytes: [u8], width: Int, k: Int) {
  require width == 4 or width == 16
  require is_gathered(row, bytes, width), are_weights(weights, bytes.size, width)
  require 0 <= k <= count * width

  spec done = bytes[..covered(bytes.size, width, k)]
  claim dots.counted(row, weights, k) == done.sum()
  claim dots.weighed(row, weights, k) == weighted(done) + done.sum() * (bytes.size - done.size)

  if k > 0 {
    counts_so_far(row, weights, bytes, width, k - 1)

    // An item is either a repeat, which weighs nothing, or the next byte.
    before = covered(bytes.size, width, k - 1)
    if weights[k - 1] != 0 {
      prove done.size == before + 1
        and weights[k - 1] == bytes.size - before
        and row[k - 1] == bytes[before]
    }
  }
}
