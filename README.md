# relaysum
This Stet package protects messages that pass through many relays, as they do along a simulated mine conveyor. The sender seals a message with a Fletcher-style checksum. Each relay raises the message's hop count and corrects the checksum in a few nanoseconds, without rereading the payload. At the far end, the whole message is checked once.

The checksum guards against accidental damage only, since anyone can forge it.

It's proved that an undamaged message arrives as it was sent, through up to 65,535 relays, and that no relay makes a failing message pass. It's also proved that changing any one or two bytes in place makes a message of up to about 4 GB fail its check, if no relay comes between the changes. Other damage can go unnoticed. Speed, real memory use and the machine code are only tested or measured. [What's proved](#whats-proved) and the section after it have the exact terms.

## Getting started
Make a program and add the package to it, where PATH is this folder's full path.

    stet new belt tool empty
    cd belt
    stet add PATH mine/relaysum

Put this in src/main.stet. It seals a message, passes it through 48 relays and opens it.
```stet
import mine/relaysum/message

fn main() {
  var bytes = message.seal("belt 4: 310 t/h")
  for _ in 0..48 { message.relay(edit bytes) }

  contents = message.open(bytes)  // This fails if the message is damaged.
  Console.print("{contents.payload.utf8_lossy()}, after {contents.hops} hops")
}
```
`stet run` then prints `belt 4: 310 t/h, after 48 hops`. Each of the other examples below is a whole src/main.stet too.

For a longer example, run `stet run demo/main.stet` in this folder. It sends three messages through 48 relays, and damages two on the way. Then it sends three frames over a line that loses bytes from two, and recovers the one between them.

## Which relay to use
There are four relays, and each adds one hop. A *message* is a payload behind its checksum and hop count. A *frame* is a message behind a lead that gives its size, so that it can be found in a stream of bytes.

| When | Use | Does it check the payload? |
|-|-|-|
| You have one whole message. | [`message.relay`](#messages) | No |
| You have one whole message, and want to add to it, as to record its route. | [`message.relay_with_tag`](#tags) | No |
| You have a frame, or its first 24 bytes, and know for certain where it starts and ends. | [`frame.relay`](#frames) | No |
| You have a stream of frames from a line that may lose, add or change bytes. | [`LineRelay`](#relaying-on-a-line-that-may-lose-bytes) | Yes |

The first three never read the payload, so they pass a damaged message on for the far end to refuse. Don't use `frame.relay` to walk along a stream that may lose bytes, since it then harms intact frames with no warning.

## Messages
A message is 8 bytes of checksum, 2 bytes of hop count and then the payload, with big-endian numbers. The checksum covers the hop count and the payload.

| Call | What it does |
|-|-|
| `seal(payload)` | It returns a message that has made no hops. |
| `relay(edit bytes)` | It raises the hop count and patches the checksum. It fails with `:too_short`, or with `:too_many_hops` after 65,535. It doesn't look for damage. |
| `relay_with_tag(edit bytes, tag)` | It does the same, and puts `tag` at the end of the payload. It fails as `relay` does, and then adds no tag. `bytes` has to be a `List<u8>`, since it grows. |
| `open(bytes)` | It returns the hop count and the payload, or fails with `:too_short` or `:damaged`. |

## Tags
To record a message's route, a relay can add a tag, such as its own number.
```stet
import mine/relaysum/message

fn main() {
  var bytes = message.seal("belt 4")
  message.relay_with_tag(edit bytes, ";r1")
  message.relay(edit bytes)
  message.relay_with_tag(edit bytes, ";r3")

  // This prints "belt 4;r1;r3, after 3 hops".
  contents = message.open(bytes)
  Console.print("{contents.payload.utf8_lossy()}, after {contents.hops} hops")
}
```
A tag is any bytes, of any size, and an empty one only counts the hop. Nothing marks where a tag starts, so give yours a fixed size or a separator.

**Keep the byte C3 out of a route's tags.** Every frame starts with C3, so if a line loses that byte from a tag, the next frame's first byte can fill the gap. That can deliver a wrong route and lose the next frame. For example, a frame with the tags `c3 c2 c4` that loses its `c3` is delivered with the route `c2 c4 c3`, and the intact frame straight after it gets no report.

Only a whole message can be tagged, so tag it before you frame it. Its tags count towards a receiver's limit.

## Frames
On a line where bytes arrive in pieces, and may be changed, lost or added, a frame says where a message starts and ends.
```stet
import mine/relaysum/frame
import mine/relaysum/message
import mine/relaysum/receiver { Receiver }

fn main() {
  var bytes = frame.wrap(message.seal("belt 4: 310 t/h"))
  _ = frame.relay(edit bytes[..frame.head_size])  // This needs only the first 24 bytes.

  var receiver = Receiver.new(limit: 1000)
  var reports = receiver.receive(bytes[..30])  // The rest of this copy is lost.
  reports.append(receiver.receive(bytes))
  reports.append(receiver.quiet())

  // The first copy is damaged, and the second is delivered at 30.
  for report in reports {
    match report.outcome {
      :delivered(_hops, payload) => Console.print("{report.offset}: {payload.utf8_lossy()}")
      :too_large | :damaged | :cut_short => Console.print("{report.offset}: not delivered")
    }
  }
}
```
A frame is a lead of 14 bytes and then the message. The lead is C3 5A, the message's size in 4 bytes, and the checksum of those six in 8. It's good if it's exactly that, for a size from 10 to 4,294,967,291. This is the frame of "hi":

    c3 5a  00 00 00 0c  00 00 06 66 00 00 01 2a  00 00 01 3d 00 00 00 d2  00 00  68 69
           size         the lead's checksum      the message's checksum   hops   payload

| Call | What it does |
|-|-|
| `frame.wrap(bytes)` | It returns a message's frame, without checking the message. It fails with `:too_short` or `:too_large`. |
| `frame.relay(edit bytes)` | It is only for a frame whose bounds are known (see below). It relays the frame by its first 24 bytes, and returns the payload's size, which is how many bytes follow them. It fails with `:too_short`, `:bad_lead` or `:too_many_hops`, in that order, and then changes nothing. |
| `Receiver.new(limit)` | It returns a receiver that accepts messages of up to `limit` bytes, counting their 10-byte header. |
| `receiver.receive(piece)` | It takes the stream's next bytes, and returns the reports that they settle. |
| `receiver.quiet()` | It says that the line has gone quiet. It finishes the search, returns the remaining reports and keeps no bytes. Offsets go on counting. |
| `receiver.passed_over` | This is how many bytes have been passed over. When the line is quiet, that's every byte that wasn't in a delivered frame. |

A receiver passes over bytes until a good lead starts. Each report has that `offset` in the stream, counted from 0, and an `outcome`. They come in order of offset, each as soon as it and all earlier ones are settled.

| Outcome | When |
|-|-|
| `:too_large` | The lead's size is over the limit. This doesn't wait for the message. |
| `:delivered(hops, payload)` | The message passes its check. |
| `:damaged` | The message fails its check. |
| `:cut_short` | The line went quiet before the message was whole. |

**A frame with a damaged lead gets no report,** since its bytes can't be told from noise. One flipped bit in its first 14 bytes is enough. Only `passed_over` shows such frames, so counting `:damaged` reports misses them.

After a delivered frame, the search goes on from its end. After any other, it goes on from that frame's second byte, since bytes may have been lost. So:
- **A frame that's carried inside an undelivered one is found like any other,** and is delivered if it's intact. Inside a delivered one, it's only payload.
- A frame that lost bytes holds back later reports until enough bytes have come to fill it, or you call `quiet`.
- If a frame loses its last bytes, and they're just what the next frame starts with, such as a C3, it's still delivered. The next one then starts inside it, and is passed over with no report.

## Relaying on a line that may lose bytes
**`frame.relay` is only for frames whose bounds are known,** since 24 bytes can't show whether a frame is whole. If you use it to walk along a stream, lost bytes harm the intact frames that follow, with no warning:
- After a frame that lost even one byte, the next one's start is taken for payload. That frame is delivered with too few hops.
- After a frame that's cut to 14 to 23 bytes, the next one's lead is patched as if it were a header. That frame is lost with no report.

On such a line, use a `LineRelay`. **It passes on exactly the frames that a receiver would deliver,** bar those that are out of hops. To do that it reads each payload to check it, which the other relays never do.
```stet
import mine/relaysum/frame
import mine/relaysum/line_relay { LineRelay }
import mine/relaysum/message
import mine/relaysum/receiver { Receiver }

fn main() {
  belt = frame.wrap(message.seal("belt 4: 310 t/h"))
  stop = frame.wrap(message.seal("stop belt 2"))

  var relay = LineRelay.new(limit: 1000)
  var reports = relay.receive(belt[..belt.size - 1])  // Its last byte is lost.
  reports.append(relay.receive(stop))
  reports.append(relay.quiet())

  // This prints "0: damaged".
  var sent = List<u8>()
  for report in reports {
    match report.outcome {
      :send(bytes) => sent.extend(bytes)
      :too_many_hops => Console.print("{report.offset}: out of hops")
      :too_large => Console.print("{report.offset}: too large")
      :damaged => Console.print("{report.offset}: damaged")
      :cut_short => Console.print("{report.offset}: cut short")
    }
  }

  // This prints "stop belt 2, after 1 hop".
  var receiver = Receiver.new(limit: 1000)
  for report in receiver.receive(sent) {
    if report.outcome is :delivered(hops, payload) {
      Console.print("{payload.utf8_lossy()}, after {hops} hop")
    }
  }
}
```

| Call | What it does |
|-|-|
| `LineRelay.new(limit)` | It returns a relay that passes on messages of up to `limit` bytes, counting their 10-byte header. |
| `relay.receive(piece)`, `relay.quiet()` | They return a report for each one that a receiver would, at the same call and with the same `offset`. |
| `relay.receiver.passed_over` | This is how many bytes its receiver has passed over. Only this shows a frame with a damaged lead, which gets no report and doesn't go on. |

| Outcome | When |
|-|-|
| `:send(bytes)` | A receiver would deliver the frame. Pass on `bytes`, which is the whole frame as relaying it once would leave it. Pass on nothing else. |
| `:too_many_hops` | A receiver would deliver the frame, but it has made 65,535 hops. Its bytes don't count as passed over. |
| `:too_large`, `:damaged`, `:cut_short` | A receiver would report the same. |

A frame only goes on once it's whole, and what's said above of a receiver's search holds here too. So call `quiet` when the line goes quiet, or a frame that lost bytes may hold back later ones. Between calls, a relay keeps nothing but its receiver.

## Memory
The memory of a receiver or a `LineRelay` depends on its limit and on the largest piece that you give it, and not on the stream's length.

**One large piece of small frames takes several times its size in memory,** since the call returns a report for every frame at once. For 250 MB of 25-byte frames, a receiver peaked at about 1.0 GB and a `LineRelay` at about 1.5 GB, counting the piece. So if you replay a whole capture, give it in smaller pieces.

## A layout of your own
If this package's messages don't suit you, you can sum and patch any bytes yourself.
```stet
import mine/relaysum

fn main() {
  before = relaysum.sum("hops=07 ore=310")
  after = before.patched("07", "08", at: 5, message_size: 15)
  Console.print("{after == relaysum.sum("hops=08 ore=310")}")  // true
}
```

| Call | What it does |
|-|-|
| `sum(bytes)` | It returns a `Checksum`, whose two sums are `low` and `high`. It shares a mebibyte or more among the cores. |
| `checksum.extended(bytes)` | It sums the next piece of a message, on the caller's thread. Start from `empty`. |
| `checksum.patched(old_bytes, new_bytes, at, message_size)` | It corrects both sums for a changed field. Pass the bytes that the field really held. It panics if the two sizes differ, or if the field isn't inside the message. |
| `checksum.bits()`, `Checksum.from_bits(n)` | It converts to and from a u64. `from_bits` returns none if a half is too large to be a sum. |

Only `sum` starts threads, which adds about 1 MB to a program's memory. To do without them, or under a `claim never allocates`, write `empty.extended(bytes)`.

`low` starts at 1 and adds each byte, and `high` starts at 0 and adds `low` after each byte. Both are modulo 4,294,967,291, the largest 32-bit prime. They're kept in 64 bits and reduced once in 363,898,415 bytes, which is the longest run that can't overflow.

## Speed
These are the best of five runs on a shared Xeon server with AVX-512 and four cores. They include the caller's own loops.

| Load | Time |
|-|-|
| Ten million messages of 8 to 1,500 bytes, each sealed, passed through 48 relays and opened | 1.9 s |
| A gigabyte summed ten times, whole | 0.2 s |
| The same in pieces of 64 KiB, where one core's reading of memory is the limit | 0.7 s |
| A hundred million patches to fields of 1 to 16 bytes, with a few of up to 4 KiB | 1.7 s |

A hop takes 2 to 3 ns, whether the payload is 16 bytes or a gigabyte. With several gigabytes, where the second sum wraps on most hops, it takes up to about 7 ns. To measure your own machine, which takes about 5 s and 1 GB of memory:

    stet build bench/load.stet -o tmp/load && tmp/load

A tagging relay sums only the tag. With a tag of three bytes it takes about 25 ns, whether the payload is 22 bytes or a gigabyte. It takes longer when the list has to grow, as a newly sealed one usually does: about 14 ms for a gigabyte. To do that ahead of time, call `bytes.reserve(n)`.

These are from one run of test/noisy_line.sh, where a receiver or a `LineRelay` with a limit of ten megabytes is given pieces of 64 KiB.

| Stream | Receiver | `LineRelay` |
|-|-|-|
| A gigabyte of the smallest frames | 1.0 s | 2.4 s |
| A gigabyte of frames of a kilobyte or of ten megabytes, or of random noise | 0.1 to 0.4 s | 0.2 to 1.0 s |
| One frame of ten megabytes, given a byte at a time | 0.2 s | 0.2 s |
| Seven million leads in a row, each for ten megabytes that never came | 0.4 s | 0.4 s |

## What's proved
plain.stet defines the checksum, and reduces after every byte. The proofs are about the tuned code that you call, for every input. The folder proved/ states the rules in a caller's terms, with a file for each topic.

Your own claims can rely on the rules for relaying and tagging, and your release then proves them again. The files in proved/ that import `relaysum` by name show how to state them, and test/importer.sh releases those in a separate project. The modules `search` and `search_laws` are public only for such claims.

**Summing**
- `sum` and `extended` give exactly plain.stet's sums, on one thread or on the cores, whole or in pieces.
- They always finish and never panic, so no sum overflows before it's reduced. `extended` never allocates.
- `from_bits` undoes `bits`, and never takes another number for the same checksum.

**Patching**
- `patched` turns a message's checksum into exactly the changed message's, for any field and any size of message. It turns a wrong checksum into a wrong one. Both hold only if you pass the field's real bytes and place, and the message's real size, which it can't check.
- It always finishes, never allocates, and never panics if the field's sizes and place are valid.
- A field of 1 to 16 bytes always takes the fast path, which has no loop, whatever the message's size.

**Messages**
- `seal` makes a message that passes its check, and `open` accepts exactly those that do. After up to 65,535 relays, `open` returns the payload that was sealed and the number of hops.
- A message passes its check after any number of relays exactly if it did before, whatever its bytes are.
- `relay` raises the hop count by one and leaves the payload alone. It refuses only a message that's too short or has made 65,535 hops, and then changes nothing.
- `open` and `relay` fail with `:too_short` exactly when there's no whole header. Any other refusal is `:damaged` from `open`, or `:too_many_hops` from `relay`.
- Whatever the payload's size, `relay` takes its fast path unless the hop count's last byte carries, `low` wraps or a stored sum is too large to be real. That path only adds to the two sums and the hop count.
- `seal`, `relay` and `open` always finish and never panic, and `relay` and `open` never allocate.

**Tagging**
- After any mix of up to 65,535 plain and tagging relays, `open` returns the payload that was sealed and then every tag in order, with every hop counted.
- Sealing a payload and tagging it leaves the same bytes as sealing the payload and the tag together, and relaying that.
- A message passes its check after `relay_with_tag` exactly if it did before, whatever its bytes are. With an empty tag, it leaves the same bytes as `relay`.
- It refuses just what `relay` does, with the same errors, and then changes nothing. It always finishes and never panics.

**Noticing damage.** An intact message fails its check after any one of these, even in its hop count or in the checksum itself:
- One byte is changed.
- Two bytes are changed, in a message of up to 4,294,967,291 bytes.
- Two different bytes change places, and they're less than 4,294,967,291 apart.

The proofs are for bytes that are changed in place, with no relay between the two changes. Other damage can go unnoticed:
- Three or more changed bytes, as with any Fletcher checksum. `020` can become `101`, and `19` and `28` can change places.
- Lost or added bytes. `102` can lose its `1` and gain one at the end, to become `021`. In a stream one lost C3 can be enough, since the next frame's first byte fills the gap.
- Two changes with a tag added in between. The checksum's last byte changes before a tagging relay, and that tag's first byte later changes by the same amount.
- A swap of bytes that are exactly 4,294,967,291 apart, or a multiple of that.

**Frames**
- `frame.wrap` accepts exactly the messages of 10 to 4,294,967,291 bytes, and returns a good lead for that size and then the message.
- `frame.relay`, given a frame's first 24 bytes or more, leaves the same message as `message.relay` does. So a failing one still fails.
- It returns the payload's size, and changes only the message's header. It refuses only too few bytes, a bad lead or too many hops, in that order, and then changes nothing.
- Both always finish and never panic, and `frame.relay` never allocates.

**Receiving.** search.stet defines the search over a whole stream, and search_laws.stet has its laws. Here a frame is intact if its lead is good and its message passes its check, so it may have damage that went unnoticed.
- `receive` and `quiet` give exactly that search's reports and its count of bytes passed over, however the stream is cut into pieces.
- Whatever is delivered is the hop count and payload of an intact frame at that offset, within the limit.
- By the time the line is quiet, every intact frame within the limit has been delivered, unless it starts inside a delivered frame or the line went quiet in the middle of it. Offsets rise, so none is delivered twice.
- Once the line is quiet, every byte has either been in a delivered frame or been counted in `passed_over`.
- Between calls, fewer than `limit + 14` bytes are waiting. The buffer holds at most twice that and the latest piece, and is empty after `quiet`.
- Both calls always finish, and `quiet` never panics. `receive` can only panic at its check that the stream isn't too long for an offset to count. That check is set at 2^63 bytes, or 290 years at a gigabyte a second, but no proof covers that number.

**Relaying a line.** line_relay.stet has the rule for each call, and proved/line_relaying.stet has the rest.
- However the stream is damaged or cut into pieces, a `LineRelay` gives one report for each of a receiver's, at the same call, in the same order and with the same offset.
- Each frame that a receiver would deliver is sent as an intact frame with the same payload and one more hop, or is `:too_many_hops` if it has made 65,535. Any other has the receiver's reason.
- What's sent is the very bytes that `frame.relay` would leave.
- Both calls always finish, and `quiet` never panics. `receive` can only panic at its receiver's check of the stream's length.

The proofs trust Stet's compiler, its standard library, and that a parallel loop gives a plain loop's result. They don't cover running out of memory. That a call never allocates isn't checked for a JavaScript build.

## What's only tested, or checked at run time
- That `patched` panics on fields of unequal sizes, or on a field outside the message, is checked on every call. Tests try both, for each way of patching.
- That plain.stet and the message's layout are as described above is tested on known answers.
- The machine code is only tested. test/full_size.sh compares it with plain.stet on every size up to 18 KiB and on a gigabyte each of 255s and of varied bytes, with and without AVX-512. It runs only the vector code that your processor picks.
- That a patch's cost doesn't depend on the payload's size is only measured, since the proofs say which way a call takes and not how long that is. The script fails if hops or patches take 1.5 times as long in a gigabyte as in a small message, or if patches do in a message of 2^56 bytes. It also allows 20 s for summing a gigabyte, and for a hundred million patches or hops.
- The same goes for tagging. The script fails if tags take 1.5 times as long in a gigabyte as in a small message, when both lists have room. It allows 20 s for a tag of a gigabyte, and for 65,535 tags on a payload of a gigabyte.
- That search.stet is the search described above is tested, through the receiver, on known answers and against a separate model on generated streams.
- A receiver's time is only measured. test/noisy_line.sh allows 20 s for each of the streams above. Its real memory, which includes spare capacity and the reports, was measured by hand.
- A `LineRelay`'s time is only measured too, on the same streams. The script also fails if a frame's last hop takes 1.5 times as long as its first. No claim covers a relay's memory, which was measured by hand: it's a receiver's, and during a call its own reports and two more copies of one frame.
- The largest frame takes about 17 GB of memory to try, so no script runs it. `stet build checks/noisy_line.stet -o tmp/noisy_line && tmp/noisy_line largest` does.

## Working on the package
A change has to pass `stet prove --thorough`, and then `stet test --thorough --scripts`. NOTES.md has the rules that must always hold.

| Where | What's there |
|-|-|
| relaysum.stet, message.stet, frame.stet, receiver.stet, line_relay.stet | These have the public calls, each with its own claims. The message_*.stet files are parts of message.stet. |
| deferred.stet, rows.stet, parts.stet, dots.stet, patch.stet, backlog.stet | These are the tuned code behind those calls, and its proofs. |
| plain.stet, plain_patch.stet, search.stet | These are the definitions that the tuned code is proved to follow. Never merge one with the code that it checks. |
| checksum_laws.stet, message_laws.stet, search_laws.stet, search_lemmas.stet | These have the lemmas that other proofs cite. |
| proved/ | Every rule in a caller's terms that isn't a claim on one call goes here, and proved.stet lists the files. |
| test/, checks/ | The scripts in test/ release an importer, and run the full-size programs in checks/. |
| bench/, support/ | bench/ has the benchmark, and support/ has the helpers that it shares with the tests and checks. |
