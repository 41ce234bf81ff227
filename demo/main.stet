// Sends three messages along a conveyor of relays. Two of them are damaged on the way. Then
// sends frames over a line that loses bytes.

import relaysum/frame
import relaysum/message
import relaysum/receiver { Receiver, Report }

const relay_count = 48

// Something that happens to a message just before it reaches a relay.
type Accident = flipped_bit(Size) | swapped_bytes(Size, Size)
data Trip { payload: Str, accident: Accident? = none, at_relay: Int = 0 }

fn Accident.strike(self, edit payload: [u8]) {
  match self {
    :flipped_bit(at) => payload[at] ^= 1
    :swapped_bytes(first, second) => payload.swap(first, second)
  }
}

fn send(trip: Trip) {
  Console.print("sent     {trip.payload}")
  var bytes = message.seal(trip.payload)
  for relay in 1..=relay_count {
    if trip.accident is some(accident) and relay == trip.at_relay {
      edit payload = bytes[message.header_size..]
      accident.strike(edit payload)
      Console.print("damaged  {payload.utf8_lossy()}, before relay {relay}")
    }

    message.relay(edit bytes)
  }

  contents = message.open(bytes) catch e {
    Console.print("refused  {e}")
    return
  }

  Console.print("arrived  {contents.payload.utf8_lossy()}, after {contents.hops} hops")
}

// Returns a payload's frame as it leaves the last relay.
fn relayed_frame(payload: Str) -> List<u8> {
  var bytes = frame.wrap(message.seal(payload))
  for _ in 0..relay_count { _ = frame.relay(edit bytes[..frame.head_size]) }
  bytes
}

fn show(reports: [Report]) {
  for report in reports {
    outcome = match report.outcome {
      :delivered(hops, payload) => "{payload.utf8_lossy()}, after {hops} hops"
      :too_large => "too large"
      :damaged => "damaged"
      :cut_short => "cut short"
    }

    Console.print("frame at {report.offset}: {outcome}")
  }
}

fn send_over_noisy_line() {
  var stream = List<u8>()
  for (payload, lost) in [("belt 4: 310 t/h", 5), ("stop belt 2", 0), ("bearing at 91 C", 3)] {
    bytes = relayed_frame(payload)
    stream.extend(bytes[..bytes.size - lost])
    Console.print("framed   {payload}, and the line lost {lost} bytes")
  }

  var receiver = Receiver.new(limit: 1000)
  for piece in stream.chunks(7) { show(receiver.receive(piece)) }
  show(receiver.quiet())
  Console.print("passed over {receiver.passed_over} bytes")
}

fn main() {
  send(Trip { payload: "belt 4: 310 t/h" })
  send(Trip { payload: "stop belt 2", accident: :flipped_bit(10), at_relay: 17 })

  // A plain sum of the bytes would miss this one.
  send(Trip { payload: "bearing at 91 C", accident: :swapped_bytes(11, 12), at_relay: 30 })

  send_over_noisy_line()
}
