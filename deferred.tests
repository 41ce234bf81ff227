import ./support/noise { noise }

// Starting here, on bytes that are all 255, takes every sum as high as it can go.
const largest = Checksum { low: modulus - 1, high: modulus - 1 }

test "every size up to a stretch and two rows agrees with the plain version" {
  size = rows.max_stretch + 128
  for bytes in [noise(size, 1), List.filled(size, u8(255))] {
    for end in 0..=size {
      expect extended(largest, bytes[..end]) == plain.extended(largest, bytes[..end])
    }
  }
}

test "sizes around the end of a block agree with the plain version" {
  size = each(1, 2) * rows.block_size + each(-64, -1, 0, 1, 64, rows.max_stretch + 65)
  for bytes in [noise(size, 2), List.filled(size, u8(255))] {
    expect extended(largest, bytes) == plain.extended(largest, bytes)
  }
}

test "it doesn't matter when the sums are reduced" (
  start: Checksum,
  size: u16,
  run: u16,
  seed: Int,
) {
  bytes = noise(size, seed)
  expected = plain.extended(start, bytes)
  expect extended_in_runs(start, bytes, run_totals, run_size: Int(run) + 1) == expected
  expect extended_in_runs(start, bytes, shared_run_totals, run_size: Int(run) + 1) == expected
}

// At this size each share is one block, and one byte more makes it two.
test "sizes around where the cores take over agree with the plain version" {
  expect min_shared_size == share_count * rows.block_size
  size = min_shared_size + each(-1, 0, 1)
  bytes = noise(size, 3)
  expect extended_on_cores(largest, bytes) == plain.extended(largest, bytes)
}
