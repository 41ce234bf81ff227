import codec
import ./helpers { Call, Events, cuttings, framed, framed_after, stream_of }

fn from_hex(hex: Str) -> List<u8> { codec.from_hex(hex) else panic("that isn't hex") }

fn stop_after(head: Str) -> List<u8> { concat([from_hex(head), "stop belt 2"]) }

const belt: List<u8> = framed("belt 4: 310 t/h")
const stop: List<u8> = framed("stop belt 2")
const stop_with_one_hop: List<u8> = stop_after("c35a000000150000066f000001330000199c000003e10001")

fn at(offset: Int, outcome: Outcome) -> Report { Report { offset, outcome } }

// What a new relay reports, by the time the line is quiet.
fn relay_all(pieces: [[u8]], limit: Size = 1000) -> List<Report> {
  var relay = LineRelay.new(limit), reports = List<Report>()
  for piece in pieces { reports.append(relay.receive(piece)) }
  reports + relay.quiet()
}

fn sent(reports: [Report]) -> List<u8> {
  var stream = List<u8>()
  for report in reports {
    if report.outcome is :send(bytes) { stream.extend(bytes) }
  }

  stream
}

test "a frame's hops are all counted, though the one before it lost a byte" {
  piece_size = each(1, 1000)
  var stream = concat([belt[..38], stop]), receiver = Receiver.new(1000)
  for number in 1..=48 {
    reports = relay_all(stream.chunks(piece_size).list())
    if number == 1 {
      expect reports == [at(0, :damaged), at(38, :send(stop_with_one_hop))]
    }

    stream = sent(reports)
  }

  expect stream == stop_after("c35a000000150000066f0000013300001bd0000004100030")
  expect receiver.receive(stream)
    == [receiver.Report { offset: 0, outcome: :delivered(48, "stop belt 2".bytes) }]
}

test "a frame goes on intact, though the one before it was cut inside its header" {
  cut = each(14..=23)
  stream = concat([belt[..cut], stop])
  for pieces in cuttings(stream) {
    expect relay_all(pieces) == [at(0, :damaged), at(cut, :send(stop_with_one_hop))]
  }
}

test "frames behind one that lost bytes go on when the line is quiet" {
  var relay = LineRelay.new(1000)
  expect relay.receive(concat([framed(List.filled(900, u8(0)))[..30], stop, stop])) == []
  expect relay.quiet()
    == [at(0, :cut_short), at(30, :send(stop_with_one_hop)), at(65, :send(stop_with_one_hop))]
}

test "a frame inside one that goes on is only payload" {
  payload = concat(["log: ", stop])
  stream = framed(payload)
  reports = relay_all([stream])
  expect reports == [at(0, :send(framed_after(1, payload)))]
  expect sent(reports).size == 64 and sent(reports).ends_with(stop)
}

test "a frame inside one that's too large goes on" {
  var relay = LineRelay.new(30)
  expect relay.receive(framed(concat(["log: ", stop])))
    == [at(0, :too_large), at(29, :send(stop_with_one_hop))]
  expect relay.receiver.passed_over == 29
}

test "a frame goes on as its hop count carries" {
  carried = from_hex("c35a0000000c000006660000012a00000141000000d301006869")
  expect relay_all([framed_after(255, "hi")]) == [at(0, :send(carried))]
}

test "a frame that's out of hops or over the limit doesn't go on" {
  stream = framed_after(65_535, "hi") + framed_after(65_534, "hi") + framed("ore")
  last_hop = from_hex("c35a0000000c000006660000012a00000836000002d0ffff6869")
  for pieces in cuttings(stream) {
    expect relay_all(pieces, limit: 12)
      == [at(0, :too_many_hops), at(26, :send(last_hop)), at(52, :too_large)]
  }
}

// What a new relay reports once the line is quiet, and how many bytes it has passed over.
fn relay_and_count(stream: [u8], limit: Size = 1000) -> (List<Report>, Int) {
  var relay = LineRelay.new(limit)
  reports = relay.receive(stream) + relay.quiet()
  (reports, relay.receiver.passed_over)
}

test "a frame is only reported as out of hops if a receiver would deliver it" {
  spent = framed_after(65_535, "hi")
  expect relay_and_count(spent) == ([at(0, :too_many_hops)], 0)
  expect relay_and_count(concat([spent[..25], "o"])) == ([at(0, :damaged)], 26)
  expect relay_and_count(spent[..25]) == ([at(0, :cut_short)], 25)
  expect relay_and_count(spent, limit: 11) == ([at(0, :too_large)], 26)
}

test "a frame with a damaged lead shows only in the count of bytes passed over" {
  var stream = copy stop, relay = LineRelay.new(1000)
  stream[each(0..14)] ^= 1
  expect relay.receive(stream) == []
  expect relay.quiet() == [] and relay.receiver.passed_over == 35
}

// The hop count and payload of each frame that a receiver delivers.
fn deliveries(stream: [u8]) -> List<(Int, List<u8>)> {
  var receiver = Receiver.new(1000), delivered = List<(Int, List<u8>)>()
  for report in receiver.receive(stream) + receiver.quiet() {
    if report.outcome is :delivered(hops, payload) { delivered.push((hops, payload)) }
  }

  delivered
}

test "a relay adds a hop to what's delivered, and loses only what's out of hops" (events: Events) {
  stream = stream_of(events)
  raised = deliveries(stream).map(((hops, payload)) => (hops + 1, payload))
  expect deliveries(sent(relay_all([stream]))) == raised.filter(((hops, _)) => hops <= 65_535)
}

// What a relay should make of one of a receiver's reports. A delivered frame goes on as
// `frame.relay` leaves its own bytes, unless it's out of hops, and any other keeps its reason.
fn model(stream: [u8], report: receiver.Report) -> Outcome {
  match report.outcome {
    :delivered(_, payload) => {
      var bytes = copy stream[report.offset..report.offset + 24 + payload.size]
      _ = frame.relay(edit bytes) catch :too_many_hops { return :too_many_hops }
      :send(bytes)
    }
    :too_large => :too_large
    :damaged => :damaged
    :cut_short => :cut_short
  }
}

test "a relay keeps in step with a receiver after every call" (events: Events, calls: List<Call>) {
  stream = stream_of(events)
  limit = each(15, 400, 100_000)
  var relay = LineRelay.new(limit), receiver = Receiver.new(limit), end = 0
  for call in calls + [:receive_rest, :quiet] {
    piece = call.piece(stream[end..])
    end += piece.size
    reports = if call is :quiet { relay.quiet() } else { relay.receive(piece) }
    received = if call is :quiet { receiver.quiet() } else { receiver.receive(piece) }
    expect reports == received.map(report => at(report.offset, model(stream, report)))
    expect relay.receiver.passed_over == receiver.passed_over
  }
}
