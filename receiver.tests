import ./helpers { Call, Events, cuttings, framed, lead, stream_of }
import ./plain

fn delivered(offset: Int, payload: [u8], hops: u16 = 0) -> Report {
  Report { offset, outcome: :delivered(hops, payload) }
}

fn undelivered(offset: Int, outcome: Outcome) -> Report { Report { offset, outcome } }

fn Receiver.receive_all(edit self, pieces: [[u8]]) -> List<Report> {
  var reports = List<Report>()
  for piece in pieces { reports.append(@receive(piece)) }
  reports
}

test "frames are found after a false start, without the line going quiet" {
  stream = concat([[0xc3, 0x5a, 0], framed("hi"), framed("")])
  for pieces in cuttings(stream) {
    var receiver = Receiver.new(1000)
    expect receiver.receive_all(pieces) == [delivered(3, "hi"), delivered(29, "")]
    expect receiver.passed_over == 3
  }
}

test "a frame that lost bytes doesn't take the next one with it" {
  stream = concat([framed("belt 4: 310 t/h")[..34], framed("hi")])
  for pieces in cuttings(stream) {
    var receiver = Receiver.new(1000)
    expect receiver.receive_all(pieces) == [undelivered(0, :damaged), delivered(34, "hi")]
    expect receiver.passed_over == 34
  }
}

test "a frame with a damaged lead shows only in the count of bytes passed over" {
  var stream = framed("stop belt 2"), receiver = Receiver.new(1000)
  stream[each(0..14)] ^= 1
  expect receiver.receive(stream) == []
  expect receiver.quiet() == [] and receiver.passed_over == 35
}

test "a C3 isn't passed over until 13 more bytes have come" {
  var receiver = Receiver.new(1000)
  expect receiver.receive(concat([[0, 0, 0xc3], List.filled(12, u8(0))])) == []
  expect receiver.passed_over == 2
  expect receiver.receive([0]) == [] and receiver.passed_over == 16
}

test "a frame over the limit is reported as soon as its lead has come" {
  stream = framed("ore") + framed("hi")
  for pieces in cuttings(stream) {
    var receiver = Receiver.new(12), reports = List<Report>(), given = 0
    for piece in pieces {
      reports.append(receiver.receive(piece))
      given += piece.size
      expect reports.is_empty() == (given < 14)
    }

    expect reports == [undelivered(0, :too_large), delivered(27, "hi")]
  }
}

test "a message's tags count towards the limit" {
  var bytes = message.seal("belt 4: 310 t/h")
  numbers = List.filled_by(48, i => u8(i + 1))
  for number in numbers { message.relay_with_tag(edit bytes, [number]) }
  expect bytes.size == 73
  expect bytes[..10] == [0, 0x01, 0x3f, 0x50, 0, 0, 0x08, 0xdd, 0, 0x30]

  stream = frame.wrap(bytes)
  payload = concat(["belt 4: 310 t/h", numbers])
  var roomy = Receiver.new(73), tight = Receiver.new(72)
  expect roomy.receive(stream) == [delivered(0, payload, hops: 48)]
  expect tight.receive(stream) == [undelivered(0, :too_large)]
}

// README.md gives this limit. The next frame's C3 fills the gap, and the checksum doesn't notice.
test "losing a tag of C3 can deliver a wrong route, and lose the next frame" {
  var bytes = message.seal("belt 4")
  for tag in [0xc3, 0xc2, 0xc4] { message.relay_with_tag(edit bytes, [u8(tag)]) }
  var stream = frame.wrap(bytes)
  expect stream.remove(stream.size - 3) == 0xc3
  stream.extend(framed("stop belt 2"))

  var receiver = Receiver.new(1000)
  reports = receiver.receive(stream) + receiver.quiet()
  expect reports == [delivered(0, concat(["belt 4", [0xc2, 0xc4, 0xc3]]), hops: 3)]
  expect receiver.passed_over == 34
}

test "a quiet line cuts a frame short, and offsets go on counting" {
  stream = concat([framed(List.filled(100, u8(0)))[..30], framed("hi")])
  for pieces in cuttings(stream) {
    var receiver = Receiver.new(1000)
    expect receiver.receive_all(pieces) == []
    expect receiver.quiet() == [undelivered(0, :cut_short), delivered(30, "hi")]
    expect receiver.receive(framed("hi")) == [delivered(56, "hi")]
    expect receiver.passed_over == 30
  }
}

test "a frame inside a delivered one is only payload" {
  payload = concat([framed("hi"), "!"])
  stream = framed(payload)
  for pieces in cuttings(stream) {
    var receiver = Receiver.new(1000)
    expect receiver.receive_all(pieces) == [delivered(0, payload)]
    expect receiver.quiet() == [] and receiver.passed_over == 0
  }
}

test "a frame inside a damaged one is delivered" {
  var stream = framed(concat([framed("hi"), "!"]))
  stream[50] = '?'
  for pieces in cuttings(stream) {
    var receiver = Receiver.new(1000)
    expect receiver.receive_all(pieces) == [undelivered(0, :damaged), delivered(24, "hi")]
    expect receiver.quiet() == [] and receiver.passed_over == 25
  }
}

test "after 48 relays, a damaged frame still fails and an intact one is delivered" {
  var stream = framed("hi") + framed("hi")
  stream[25] = 'o'
  for _ in 0..48 {
    for at in [0, 26] { expect frame.relay(edit stream[at..at + 24]) == 2 }
  }

  for pieces in cuttings(stream) {
    var receiver = Receiver.new(1000)
    expect receiver.receive_all(pieces) == [undelivered(0, :damaged), delivered(26, "hi", hops: 48)]
  }
}

test "a frame isn't put together across a quiet line" {
  (stream, cut) = (framed("hi"), each(1..26))
  var receiver = Receiver.new(1000)
  expect receiver.receive(stream[..cut]) == [] and receiver.passed_over == 0
  reports = receiver.quiet()
  if cut < 14 { expect reports == [] } else { expect reports == [undelivered(0, :cut_short)] }
  expect receiver.receive(stream[cut..]) == [] and receiver.passed_over == 26
}

test "a limit may be smaller or larger than any message" {
  var strict = Receiver.new(each(0, 9))
  expect strict.receive(framed("")) == [undelivered(0, :too_large)]

  var lax = Receiver.new(1 << 56)
  expect lax.receive(lead(4_294_967_292) + lead(4_294_967_291)) == []
  expect lax.quiet() == [undelivered(14, :cut_short)]
}

// A slow search, which tries each offset for a good lead and skips only a delivered frame. It's run
// afresh on all that has come since the line was last quiet, which was at the offset `start`.
// Returns the reports, and how many of these bytes were passed over.
fn model(stream: [u8], start: Int, limit: Int, is_quiet: Bool) -> (List<Report>, Int) {
  var reports = List<Report>(), at = 0, passed_over = 0
  while at < stream.size {
    rest = stream[at..]
    size = rest.be32(2) else 0
    end = 14 + Int(size)
    if rest[0] == 0xc3 and rest.size < 14 and not is_quiet { break }
    if rest[0] == 0xc3 and 10 <= size <= 4_294_967_291 and rest.starts_with(lead(size)) {
      if size > limit {
        reports.push(undelivered(start + at, :too_large))
      } else if rest.size < end {
        if not is_quiet { break }
        reports.push(undelivered(start + at, :cut_short))
      } else if rest.be64(14) != plain.sum(rest[22..end]).bits() {
        reports.push(undelivered(start + at, :damaged))
      } else {
        reports.push(delivered(start + at, rest[24..end], rest.load_be16(22)))
        at += end
        continue
      }
    }

    at += 1
    passed_over += 1
  }

  (reports, passed_over)
}

test "a receiver agrees with the model after every call" (events: Events, calls: List<Call>) {
  stream = stream_of(events)
  limit = each(15, 400, 100_000)
  var receiver = Receiver.new(limit), reports = List<Report>()
  var start = 0, end = 0, passed_earlier = 0
  for call in calls + [:receive_rest, :quiet] {
    piece = call.piece(stream[end..])
    reports.append(if call is :quiet { receiver.quiet() } else { receiver.receive(piece) })
    end += piece.size
    (expected, passed_over) = model(stream[start..end], start, limit, call is :quiet)
    expect reports == expected
    expect receiver.passed_over == passed_earlier + passed_over
    if call is :quiet {
      reports.clear()
      start = end
      passed_earlier += passed_over
    }
  }
}
