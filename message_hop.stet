// The tuned hop, which `relay` and `frame.relay` share.
//
// Nearly every hop takes the fast path, which only adds to the two stored sums and to the hop
// count's last byte. The others, and all refusals, take the slow path, which is
// `relay_by_patching`.

part of message

// Where the header holds each sum. `Checksum.bits` puts `high` in the upper half.
const high_at = 0
const low_at = 4

// Relays a message of `size` bytes, of which `bytes` may be just the start.
internal inline fn relay_header(edit bytes: [u8], size: Size) fails RelayError {
  proved require bytes.size <= size
  claim if hop_refusal(old bytes) is some(reason) { fails reason } else { succeeds }
  claim if succeeds {
    is_hop(old bytes, bytes, size) and bytes[header_size..] == (old bytes)[header_size..]
  } else {
    bytes == old bytes
  }

  // On the fast path, only the hop count's last byte goes up. That adds 1 to the first sum, and 1
  // to the second for each byte from there to the end.
  if bytes.size >= header_size {
    last_hop_byte = bytes[header_size - 1]
    stored_high = bytes.load_be32(high_at)
    high = stored_high + (size - (header_size - 1))
    low = bytes.load_be32(low_at)

    // The stored sum has to be a real one. Testing `high` first nearly always settles that too.
    if last_hop_byte < 255 and low < modulus - 1 and (high < modulus or stored_high < modulus) {
      spec stored = Checksum { low: Sum(low), high: Sum(stored_high) }
      prove Checksum.from_bits(bytes.load_be64(0)) == stored
      bytes.store_be32(high_at, u32(if high < modulus { high } else { high % modulus }))
      bytes.store_be32(low_at, low + 1)
      bytes[header_size - 1] = last_hop_byte + 1

      // The stores have made just the change that a hop makes.
      prove Checksum.from_bits(bytes.load_be64(0)) == raised(stored, size - (header_size - 1))
      return
    }
  }

  relay_by_patching(edit bytes, size)
}

// The slow path, which does what `relay_header` does for any header.
fn relay_by_patching(edit bytes: [u8], size: Size) fails RelayError {
  proved require bytes.size <= size
  claim if hop_refusal(old bytes) is some(reason) { fails reason } else { succeeds }
  claim if succeeds {
    is_hop(old bytes, bytes, size) and bytes[header_size..] == (old bytes)[header_size..]
  } else {
    bytes == old bytes
  }

  claim never panics
  claim never allocates

  if bytes.size < header_size { fail :too_short }
  hops = bytes.load_be16(checksum_size)
  if hops == max_hops { fail :too_many_hops }

  stored = Checksum.from_bits(bytes.load_be64(0))
  bytes.store_be16(checksum_size, hops + 1)

  // A stored number that no message could have is left as it is, and so goes on failing.
  checksum = stored else return

  // The plain version is only slow where a field's size varies or is large. This one always has two
  // bytes, so `Checksum.patched` would gain nothing.
  patched =
    plain_patch.corrected(checksum, hops.be_bytes(), (hops + 1).be_bytes(), size - header_size)
  bytes.store_be64(0, patched.bits())
}
