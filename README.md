# relaysum
A Fletcher-style checksum that a relay can correct without rereading the payload. Each relay on a conveyor raises a message's hop count and patches the checksum in a few nanoseconds, and the receiver checks the whole message once. It guards against accidental damage only, since anyone can forge it.

Add it to a Stet program with `stet add PATH mine/relaysum`, where PATH is this folder.

## Messages
```stet
import mine/relaysum/message

fn main() {
  var bytes = message.seal("belt 4: 310 t/h")
  for _ in 0..48 { message.relay(edit bytes) }

  contents = message.open(bytes)  // This fails if the message is damaged.
  Console.print("{contents.payload.utf8_lossy()}, after {contents.hops} hops")
}
```
A message is 8 bytes of checksum, 2 bytes of hop count and then the payload, with big-endian numbers. The checksum covers the hop count and the payload.

| Call | What it does |
|-|-|
| `seal(payload)` | Returns a message that has made no hops. |
| `relay(edit bytes)` | Raises the hop count and patches the checksum. It fails with `:too_short`, or with `:too_many_hops` after 65,535. It doesn't look for damage. |
| `open(bytes)` | Returns the hop count and the payload, or fails with `:too_short` or `:damaged`. |

`stet run demo/main.stet` sends three messages through 48 relays, and damages two on the way.

## A layout of your own
```stet
import mine/relaysum

fn main() {
  before = relaysum.sum("hops=07 ore=310")
  after = before.patched("07", "08", at: 5, message_size: 15)
  Console.print("{after == relaysum.sum("hops=08 ore=310")}")  // true
}
```

| Call | What it does |
|-|-|
| `sum(bytes)` | Returns a `Checksum`, whose two sums are `low` and `high`. It shares a mebibyte or more among the cores. |
| `checksum.extended(bytes)` | Sums the next piece of a message, on the caller's thread. Start from `empty`. |
| `checksum.patched(old_bytes, new_bytes, at, message_size)` | Corrects both sums for a changed field. Pass the bytes that the field really held. It panics if the two sizes differ, or if the field isn't inside the message. |
| `checksum.bits()`, `Checksum.from_bits(n)` | Converts to and from a u64. `from_bits` returns none if a half is too large to be a sum. |

Only `sum` starts threads, which adds about 1 MB to a program's memory. To do without them, or under a `claim never allocates`, write `empty.extended(bytes)`.

`low` starts at 1 and adds each byte, and `high` starts at 0 and adds `low` after each byte. Both are modulo 4,294,967,291, the largest 32-bit prime. They're kept in 64 bits and reduced once in 363,898,415 bytes, which is the longest run that can't overflow.

## Speed
These are the best of five runs on a shared Xeon server with AVX-512 and four cores. They include the caller's own loops.

| Load | Time |
|-|-|
| Ten million messages of 8 to 1,500 bytes, each sealed, passed through 48 relays and opened | 1.9 s |
| A gigabyte summed ten times, whole | 0.2 s |
| The same in pieces of 64 KiB, where one core's reading of memory is the limit | 0.7 s |
| A hundred million patches to fields of 1 to 16 bytes, with a few of up to 4 KiB | 1.7 s |

A hop takes 2 to 3 ns, whether the payload is 16 bytes or a gigabyte. To measure your own machine, which takes about 5 s and 1 GB of memory:

    stet build bench/load.stet -o tmp/load && tmp/load

## What's proved
The proofs are about the checksum as plain.stet defines it, which reduces after every byte.
- `sum` and `extended` give those same sums, on one thread or on the cores, and never panic.
- `seal` makes a message that passes its check, and `open` accepts exactly those that do.
- `patched` turns a message's checksum into exactly the changed message's, for any field and any size of message. It turns a wrong checksum into a wrong one.
- `patched` never allocates, and never panics if its field's sizes and place are valid.
- A message passes its check after `relay` exactly if it did before, whatever its bytes are.
- `relay` raises the hop count by one and leaves the payload alone. It refuses only a message that's too short or has made 65,535 hops, and then changes nothing. It never panics or allocates.
- A hop's steps have a fixed limit, and a patch's have one that depends only on its field's size. Whether a hop takes `relay`'s short way doesn't depend on the payload's size.
- `extended` and `open` never allocate.
- Changing one byte changes the checksum. So does swapping two different bytes that are less than 4,294,967,291 apart.
- `seal` stores the payload with a hop count of 0, and when `open` accepts a message, it returns the hop count and the payload that the message holds.

## What's only tested, or checked at run time
- Times are only measured.
