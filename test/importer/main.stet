// A program whose own claims rely on the package's. importer.sh releases it as a separate project,
// along with the rules in proved/. A new rule goes there, and not here.

import relaysum/message

fn trip(payload: [u8]) -> Bool {
  claim succeeds and result

  var bytes = message.seal(payload)
  message.relay(edit bytes)
  message.open(bytes).hops == 1
}

fn tagged_trip(payload: [u8]) -> Bool {
  claim succeeds and result

  var bytes = message.seal(payload)
  message.relay_with_tag(edit bytes, ";r1")
  message.open(bytes).hops == 1
}

fn main() {
  Console.print("{trip("hi")}")
  Console.print("{tagged_trip("hi")}")
}
