import ./plain

test "a range has its plain sums on each side of a mark, before and after the bytes are moved" {
  bytes = List.filled_by(1500, i => u8.wrap(i * i / 7))
  dropped = each(0, 1, 700, 1024)
  var backlog = Backlog.new()
  backlog.add(bytes)
  expect backlog.sum(0, 1500) == plain.sum(bytes)

  backlog.drop(dropped)
  backlog.add(bytes)
  expected = concat([bytes[dropped..], bytes])
  expect backlog.bytes() == expected
  (at, end) = (each(0, 255, 256, 257), each(257, 511, 512, 513, expected.size))
  expect backlog.sum(at, end) == plain.sum(expected[at..end])
}

test "a front can be taken off whatever its sums are" (front: Checksum, back: List<u8>) {
  expect without_front(plain.extended(front, back), front, back.size) == plain.sum(back)
}

test "dropped bytes don't pile up, even if the backlog is never empty" {
  piece = List.filled(300, u8(7))
  var backlog = Backlog.new()
  backlog.add(piece)
  for _ in 0..100 {
    backlog.add(piece)
    _ = backlog.sum(0, 600)
    backlog.drop(300)
    expect backlog.buffer.size <= 900 and backlog.marks.size <= 4
  }
}
