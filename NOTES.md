# Notes

## Open questions
- Some small accidents aren't noticed in a message of any size. Three flipped bits can turn `ore=020` into `ore=101`, and two fields of one size whose bytes have the same total, such as `19` and `28`, can change places. Two running sums can't see either, whatever their modulus, and SPEC.md asks for two. Is that enough for the conveyor? A CRC can be patched too, but it would change the format, and a patch would cost more in a longer message.
- A swap isn't noticed if the two bytes are exactly 4,294,967,291 apart, or a multiple of that, since they have the same weight in the second sum. That takes a message of about 4 GiB or more. SPEC.md sets no limit on a message's size, so such messages are accepted. Should they be refused, or the sums be wider?
- A hop is slower when its second sum wraps, which happens on most hops once a payload is a few gigabytes. It then takes up to about 7 ns and not 2, and doesn't grow from there. Rule 6 is taken to allow that. A relay without that branch takes the same time at every size, but made the benchmark's conveyor of small messages about 14% slower. Which is wanted?
- SPEC.md doesn't say what a relay does when the hop count is at its largest. It refuses the message, since starting again at 0 would hide a loop.
- SPEC.md doesn't say whether a relay drops a message that it can see is damaged, as when a stored sum is too large to be real. It passes the message on, still failing, like any other damaged message.

## Rules that must always hold
1. Putting off the reduction never changes a checksum, however long the message is and even if every byte is 255.
2. Patching an intact message gives exactly the checksum that summing it afresh would.
3. A message that was failing its check still fails after a relay patches it, wherever the damage is.
4. A relay raises the hop count by one and leaves the payload alone. If it refuses a message, it changes nothing.
5. Position matters: one changed byte is noticed. In a message of up to 4,294,967,291 bytes, so are any two, even if they only changed places.
6. A patch costs the same however large the payload is.
