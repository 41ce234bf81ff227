# Reviews

## 2027-01-06, after tagging was added (e7bea78)
**No bug found.**

### What was tried
All of it went through a separate project that added the package with `stet add`.
- README's four examples and the demo print what it says.
- About 325,000 calls agreed with a model written in Python, in builds with and without AVX-512 and in a development build. They covered each operation and refusal, sums at and past the modulus, hop counts that carry or run out, patches in messages of up to 2^56 bytes, and 1,500 streams with nested, repeated and damaged frames, cut at random and with quiet spells.
- Sums of up to 9 GB of 255s matched a formula, at the edge of a run and at the modulus. Payloads from empty to 4.3 GB opened after 65,535 mixed plain and tagging relays. The largest frame was delivered.
- A receiver's time stayed in proportion to the stream on runs of C3, of C3 5A and of bare leads for 264 bytes to 100 MB, the leads even a byte at a time. A 20 GB stream with a limit of 1 MB took at most 13 MB of memory.

### For the owner to decide
These follow from the checksum and the search as they're defined, so they aren't bugs. Each was seen in the built code, and could hurt a user.

1. **One lost byte can deliver a wrong route, and lose the next frame too.** Seal "belt 4", tag it `c3`, `c2` and `c4` (relays 195, 194 and 196), and frame it. Lose the `c3` tag, and send the frame of "stop belt 2" straight after. The first is delivered with the route `c2 c4 c3`, since the next frame's first byte fills it up. "stop belt 2" is intact, but gets no report. The next frame is lost in the same way whenever a last tag of `c3` is lost, which README warns of. Keeping C3 out of tags avoids both cases.
2. **A byte that's lost and then added nearby can change a reading.** In the frame of "load 102 t", lose the `1` and add one after the `2`. It's delivered as "load 021 t". So "any two bytes" holds only for bytes that are changed in place.
3. **Three changed bytes can change a reading,** as README says: "load 020 t" opens as "load 101 t". Short text uses little of the 64 bits. Of the readings 000 to 999, 912 have the same checksum as another.
4. **A frame that's only being carried can be delivered as if it had been sent,** as README says, and that needs no damage. Frame the payload "log: " plus the frame of "stop belt 2", and give it to a receiver with a limit of 30. It reports `:too_large` at 0, and delivers "stop belt 2" at 29. If the outer frame loses its first byte instead, that delivery is the only report. So a log of old commands could be obeyed.
5. **Two changed bytes can pass if a tag is added between them,** which is NOTES.md's open question. Seal "hi", add 1 to byte 7, tag it `07`, and change the tag to `08`. It opens with the payload `68 69 08`. A search of two-byte changes to that message in the model, across five routes, found no other pair of places that gives a wrong message.
6. **A frame that lost bytes holds back good ones,** as README says. After the first 30 bytes of a frame with a 900-byte payload, two whole frames of "stop belt 2" got no report until `quiet`. On a line that's never quiet, an urgent message can wait for up to `limit` more bytes.

## 2027-01-06, a second look (6062313)
**One bug, which stops an importer's release.** No call gave an answer that the documents rule out, but gaps 7 and 8 need the owner's attention.

### The bug: a program can't be released if a claim of its own relies on a relay
Run `stet new DIR tool`, add the package with `stet add PATH mine/relaysum`, and replace the starter's code and tests with this src/main.stet:
```stet
import mine/relaysum/message

fn trip(payload: [u8]) -> Bool {
  claim succeeds and result

  var bytes = message.seal(payload)
  message.relay(edit bytes)
  message.open(bytes).hops == 1
}

fn main() { Console.print("{trip("hi")}") }
```
- **The right answer:** it's proved and released. SPEC.md asks for a package that other programs import, and README calls this very rule proved. The same function is proved if it's in a subfolder of the package.
- **What happened:** it runs and prints `true`, but `stet release --no-tests` says "FAILED: the claim at deps/mine.relaysum/message.stet:80 isn't proved". `stet prove` fails there too, even with `--thorough --fresh`. With `relay_with_tag(edit bytes, ";r1")`, laws.stet:49 fails as well.
- **How far it goes:** the program is released if the claim is deleted, and a claim about just `seal` and `open` is proved. `stet prove deps` passes, and so does the package's own release. This review didn't settle whether the package or the toolchain is at fault.

### What was tried
- **Other builds.** The package's tests pass as JavaScript, as Wasm and optimized, though the last two skip the two tests of panics. A separate caller got the right answers as JavaScript, as Wasm, as a release and with `--min`. It tried sums past a run's end, patches near 2^31, 2^32, 2^53 and 2^56, all 65,535 hops on the heads of frames of up to the largest size, offsets past 2^32, a message tagged with its own bytes, and frames made at build time.
- **Streams built from a known answer.** In the release, 2,000 had frames of up to 70 KB behind false leads, with the receiver copied and restored midway. Just the intact frames were delivered.
- **Memory and threads, from C.** Sums and patches of every size up to 35,000 bytes were right against unreadable pages at either end, with and without AVX-512. Valgrind reported nothing on sizes up to 4,200. `sum` was right from eight threads at once, after a fork, and inside a Stet caller's parallel loop on 1, 3 and 4 cores.
- **Strict callers.** One that sums, patches, seals, relays, tags, frames and opens is released under `must not panic`, and the calls that README says never allocate pass a caller's claim of that. One that calls `receive` needs `must only panic explicitly`.
- **A receiver's time.** Each took under 3 s: `quiet` after each of 40 million frames, 100 million empty pieces with 9 MB waiting, and a gigabyte of good frames that alternate with false leads.
- **Not tried:** ARM, Mac and Windows builds, whose runtimes weren't installed.

### For the owner to decide
These go on from the list above. In 7 and 8, each relay works on a stream as README suggests: it gives `frame.relay` 24 bytes, and passes on as many more as that returns. On a refusal it passes on one byte and tries again. Each call does what it's defined to do, and README warns of neither result.

7. **One lost byte gives the next frame a wrong hop count, with no warning.** Send the frame of "belt 4: 310 t/h" without its last byte, and then the frame of "stop belt 2", through 48 relays. The first is `:damaged`, and "stop belt 2" is delivered at 38 with **0 hops, not 48**, since every relay took its start for payload. A 900-byte payload's frame, cut to 30 bytes, did that to the next 26 frames. With 20,000 frames of 37 bytes, and one byte in 20,000 lost on each of 48 links, 957 of the 18,224 that were delivered had a wrong count.
8. **A relay can destroy an intact frame.** Send only the first 14 to 23 bytes of that first frame, and then "stop belt 2". With no relay, "stop belt 2" is delivered. After one relay it gets no report, since the relay patched its lead as if that were the first frame's header.
9. **One flipped bit in a lead loses the frame with no report.** Flip the lowest bit of any of the first 14 bytes of the frame of "stop belt 2", which has 35. Only `passed_over` shows it, so a caller that counts `:damaged` reports misses those frames.
10. **A large piece of small frames takes about four times its size in memory.** A gigabyte of 25-byte frames, given in one call, peaked at 4 GB, counting the piece and the reports. That's within NOTES.md's rule 10, but could surprise someone who replays a whole capture.
