// Reads a few bytes into a vector without a branch on their number, which would be mispredicted
// whenever sizes vary.
//
// The bytes are read as four parts of one width. A part that would run past the end is moved back,
// and the bytes that it then shares with an earlier part get a weight of 0.

pub const count = 4

// How many times a byte counts in the second sum of its row.
pub type Weight = i8 where 0 <= it <= 64

inline fn start(size: Size, part: Size, width: Size) -> Int {
  if part == count - 1 { size - width } else { min(part * width, size - width) }
}

pub inline fn gathered<width>(bytes: [u8]) -> [u8; count * width] {
  require width <= bytes.size

  var row = [u8(0); count * width]
  for part in 0..count {
    at = start(bytes.size, part, width)
    for k in 0..width { row[part * width + k] = bytes[at + k] }
  }

  row
}

// Returns a row of weights for each size from 0 to that of a full row, one after another.
pub fn weights(width: Size) -> List<Weight> {
  row_size = count * width
  List.filled_by((row_size + 1) * row_size, i => {
    (size, part) = (i / row_size, i % row_size / width)
    at = start(size, part, width) + i % width
    if at >= part * width { Weight(size - at) } else { 0 }
  })
}
