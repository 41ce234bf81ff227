// Sends three messages along a conveyor of relays. Two of them are damaged on the way.

import relaysum/message

const relay_count = 48

// Something that happens to a message just before it reaches a relay.
type Accident = flipped_bit(Size) | swapped_bytes(Size, Size)
data Trip { payload: Str, accident: Accident? = none, at_relay: Int = 0 }

fn Accident.strike(self, edit payload: [u8]) {
  match self {
    :flipped_bit(at) => payload[at] ^= 1
    :swapped_bytes(first, second) => payload.swap(first, second)
  }
}

fn send(trip: Trip) {
  Console.print("sent     {trip.payload}")
  var bytes = message.seal(trip.payload)
  for relay in 1..=relay_count {
    if trip.accident is some(accident) and relay == trip.at_relay {
      edit payload = bytes[message.header_size..]
      accident.strike(edit payload)
      Console.print("damaged  {payload.utf8_lossy()}, before relay {relay}")
    }

    message.relay(edit bytes)
  }

  contents = message.open(bytes) catch e {
    Console.print("refused  {e}")
    return
  }

  Console.print("arrived  {contents.payload.utf8_lossy()}, after {contents.hops} hops")
}

fn main() {
  send(Trip { payload: "belt 4: 310 t/h" })
  send(Trip { payload: "stop belt 2", accident: :flipped_bit(10), at_relay: 17 })

  // A plain sum of the bytes would miss this one.
  send(Trip { payload: "bearing at 91 C", accident: :swapped_bytes(11, 12), at_relay: 30 })
}
