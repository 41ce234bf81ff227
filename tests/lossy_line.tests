// Relays on a line that may lose bytes.

import codec
import ../frame
import ../helpers { Events, framed, stream_of }
import ../receiver { Receiver }

// Returns what one relay sends. It relays 24 bytes and passes on as many more as it's told, as
// README.md suggests.
fn relayed(stream: [u8]) -> List<u8> {
  var sent = copy stream, at = 0
  while at < sent.size {
    at += (frame.relay(edit sent[at..]) + frame.head_size) catch _ { 1 }
  }

  sent
}

fn stop_after(hex: Str) -> List<u8> {
  concat([codec.from_hex(hex) else panic("that isn't hex"), "stop belt 2"])
}

const belt: List<u8> = framed("belt 4: 310 t/h")
const stop: List<u8> = framed("stop belt 2")
const stop_with_one_hop: List<u8> = stop_after("c35a000000150000066f000001330000199c000003e10001")

test "a frame's hops are all counted, though the one before it lost a byte" {
  var stream = concat([belt[..38], stop]), line = Receiver.new(1000)
  for _ in 0..48 { stream = relayed(stream) }
  expect stream == stop_after("c35a000000150000066f0000013300001bd0000004100030")
  expect line.receive(stream)
    == [receiver.Report { offset: 0, outcome: :delivered(48, "stop belt 2".bytes) }]
}

test "a frame goes on intact, though the one before it was cut inside its header" {
  expect relayed(concat([belt[..each(14..=23)], stop])) == stop_with_one_hop
}

// The hop count and payload of each frame that a receiver delivers.
fn deliveries(stream: [u8], limit: Size) -> List<(Int, List<u8>)> {
  var line = Receiver.new(limit), delivered = List<(Int, List<u8>)>()
  for report in line.receive(stream) + line.quiet() {
    if report.outcome is :delivered(hops, payload) { delivered.push((hops, payload)) }
  }

  delivered
}

test "a relay adds a hop to what's delivered, and loses only what's out of hops" (events: Events) {
  stream = stream_of(events)
  raised = deliveries(stream, 1000).map(((hops, payload)) => (hops + 1, payload))
  expect deliveries(relayed(stream), 1000) == raised.filter(((hops, _)) => hops <= 65_535)
}
