# Reviews

## 2027-01-06, after tagging was added (e7bea78)
**No bug found.**

### What was tried
All of it went through a separate project that added the package with `stet add`.
- README's four examples and the demo print what it says.
- About 325,000 calls agreed with a model written in Python, in builds with and without AVX-512 and in a development build. They covered each operation and refusal, sums at and past the modulus, hop counts that carry or run out, patches in messages of up to 2^56 bytes, and 1,500 streams with nested, repeated and damaged frames, cut at random and with quiet spells.
- Sums of up to 9 GB of 255s matched a formula, at the edge of a run and at the modulus. Payloads from empty to 4.3 GB opened after 65,535 mixed plain and tagging relays. The largest frame was delivered.
- A receiver's time stayed in proportion to the stream on runs of C3, of C3 5A and of bare leads for 264 bytes to 100 MB, the leads even a byte at a time. A 20 GB stream with a limit of 1 MB took at most 13 MB of memory.

### For the owner to decide
These follow from the checksum and the search as they're defined, so they aren't bugs. Each was seen in the built code, and could hurt a user.

1. **One lost byte can deliver a wrong route, and lose the next frame too.** Seal "belt 4", tag it `c3`, `c2` and `c4` (relays 195, 194 and 196), and frame it. Lose the `c3` tag, and send the frame of "stop belt 2" straight after. The first is delivered with the route `c2 c4 c3`, since the next frame's first byte fills it up. "stop belt 2" is intact, but gets no report. The next frame is lost in the same way whenever a last tag of `c3` is lost, which README warns of. Keeping C3 out of tags avoids both cases.
2. **A byte that's lost and then added nearby can change a reading.** In the frame of "load 102 t", lose the `1` and add one after the `2`. It's delivered as "load 021 t". So "any two bytes" holds only for bytes that are changed in place.
3. **Three changed bytes can change a reading,** as README says: "load 020 t" opens as "load 101 t". Short text uses little of the 64 bits. Of the readings 000 to 999, 912 have the same checksum as another.
4. **A frame that's only being carried can be delivered as if it had been sent,** as README says, and that needs no damage. Frame the payload "log: " plus the frame of "stop belt 2", and give it to a receiver with a limit of 30. It reports `:too_large` at 0, and delivers "stop belt 2" at 29. If the outer frame loses its first byte instead, that delivery is the only report. So a log of old commands could be obeyed.
5. **Two changed bytes can pass if a tag is added between them,** which is NOTES.md's open question. Seal "hi", add 1 to byte 7, tag it `07`, and change the tag to `08`. It opens with the payload `68 69 08`. A search of two-byte changes to that message in the model, across five routes, found no other pair of places that gives a wrong message.
6. **A frame that lost bytes holds back good ones,** as README says. After the first 30 bytes of a frame with a 900-byte payload, two whole frames of "stop belt 2" got no report until `quiet`. On a line that's never quiet, an urgent message can wait for up to `limit` more bytes.
