# Notes

## Rules that must always hold
1. Putting off the reduction never changes a checksum, however long the message is and even if every byte is 255.
2. Patching an intact message gives exactly the checksum that summing it afresh would.
3. Position matters: one changed byte is noticed. In a message of up to 4,294,967,291 bytes, so are any two, even if they only changed places. This is about bytes changed in place, with no relay between the changes.
4. A relay raises the hop count by one and leaves the payload's bytes alone, though a tagging relay adds its tag after them. A message that was failing its check still fails, wherever the damage is, and a relay that refuses one changes nothing. Relaying a frame by its first 24 bytes leaves the same message as relaying that message whole, touches nothing past those 24 and never allocates.
5. A sealed payload that passes through any mix of up to 65,535 plain and tagging relays opens as that payload and then every tag in order, with every hop counted.
6. A receiver delivers only intact frames. Every intact frame within the limit is delivered exactly once by the time the line is quiet, unless it starts inside a delivered frame or the line went quiet in the middle of it. How a stream is cut into pieces never changes the reports, and no stream makes a receiver panic or hang.
7. However its input is damaged or cut into pieces, a `LineRelay` sends exactly the frames that a receiver would deliver, bar those out of hops, in order, each with the same payload and one more hop.
8. A patch costs the same however large the payload is, and so does bringing the checksum up to date for a tag. A `LineRelay`'s time doesn't grow with the hop count.
9. The memory of a receiver or a `LineRelay` depends on its limit and the largest piece, never on the stream's length.
10. A program that imports the package can rely, in its own claims, on what README.md calls proved about relaying and tagging.

## Other rules
- Until the line is quiet, the count of bytes passed over stops where the search is waiting: at a frame that isn't whole yet, or at a C3 with fewer than 13 bytes after it.
- A lead that's incomplete when the line goes quiet isn't a good lead. Its bytes are passed over with no report.
- A receiver's limit may be any size. Below 10, every frame is too large.
- A damaged message gets its tag like any other, even if its stored checksum is one that no message could have.
- Tags may make a message too large for a frame. It's framing that refuses it then, and not the relay.
