// The bodies of `seal` and `open`, which a `LineRelay` and a receiver also call.

part of message

// Returns the message that sealing a payload, and relaying it `hops` times, would leave.
internal inline fn seal_after(hops: u16, payload: [u8]) -> List<u8> {
  claim result.size == header_size + payload.size
  claim result.load_be16(checksum_size) == hops and result[header_size..] == payload
  claim is_intact(result)

  // The plain version is only slow on many bytes. The hop count has two, and for `seal` they're
  // constants, so the tuned one is kept for the payload.
  checksum = plain.sum(hops.be_bytes()).extended(payload)
  var bytes = List<u8>()
  bytes.reserve_exact(header_size + payload.size)
  bytes.put_be64(checksum.bits())
  bytes.put_be16(hops)
  bytes.extend(payload)

  // The message holds that checksum, and then the bytes that it was made from.
  prove bytes.load_be64(0) == checksum.bits()
  proof plain.weighted_join(hops.be_bytes(), payload)
  bytes
}

// Does what `open` does, for a caller that has summed the bytes after the stored checksum.
internal inline fn open_summed(bytes: [u8], checksum: Checksum) -> Contents fails OpenError {
  proved require bytes.size >= header_size

  if bytes.load_be64(0) != checksum.bits() { fail :damaged }
  Contents { hops: bytes.load_be16(checksum_size), payload: bytes[header_size..] }
}
