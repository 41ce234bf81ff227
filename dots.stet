// Why a dot product of a row of bytes and a row of weights gives a checksum's two sums.

import ./plain { weighted }

// The sum of the first `count` bytes, each multiplied by its weight.
pub spec fn weighed(row: [u8], weights: [Int], count: Int) -> Int {
  require 0 <= count <= row.size, count <= weights.size

  if count == 0 {
    0
  } else {
    weighed(row, weights, count - 1) + row[count - 1] * weights[count - 1]
  }
}

// The sum of the first `count` bytes, leaving out those whose weight is 0.
pub spec fn counted(row: [u8], weights: [Int], count: Int) -> Int {
  require 0 <= count <= row.size, count <= weights.size

  if count == 0 {
    0
  } else {
    counted(row, weights, count - 1) + row[count - 1] * min(weights[count - 1], 1)
  }
}

// Weights that count down from `size`, and then stay at 0, sum the row's first `size` bytes.
pub proof fn counting_down(row: [u8], weights: [Int], size: Int, count: Int) {
  require 0 <= count <= row.size, count <= weights.size, size >= 0
  require every k in 0..count { weights[k] == max(size - k, 0) }

  spec done = row[..min(count, size)]
  claim counted(row, weights, count) == done.sum()
  claim weighed(row, weights, count) == weighted(done) + done.sum() * (size - done.size)

  if count > 0 { counting_down(row, weights, size, count - 1) }
}
