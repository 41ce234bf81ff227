// The damage that a message's check always notices.

import ../checksum_laws
import ../message { checksum_size, is_intact }
import ../relaysum { modulus }

// One changed byte makes a message fail, even in its hop count or in the checksum itself.
pub proof fn changed_byte_fails(bytes: [u8], at: Size, wrong: u8) {
  require is_intact(bytes), at < bytes.size, wrong != bytes[at]
  claim not is_intact(bytes.with_item_at(at, wrong))
}

// So does a swap of two different bytes, wherever they are, if they're less than the modulus apart.
pub proof fn swap_fails(bytes: [u8], first: Size, second: Size) {
  require is_intact(bytes), first < second < bytes.size, second - first < modulus
  require bytes[first] != bytes[second]

  spec swapped = bytes.with_item_at(first, bytes[second]).with_item_at(second, bytes[first])
  claim not is_intact(swapped)

  if first >= checksum_size {
    checksum_laws.swap_is_noticed(
      bytes[checksum_size..],
      first - checksum_size,
      second - checksum_size,
    )
  } else if second < checksum_size {
    prove swapped.load_be64(0) != bytes.load_be64(0)
  } else {
    // The first sum changes, and the stored one either doesn't or changes by another amount.
    prove swapped[checksum_size..]
      == bytes[checksum_size..].with_item_at(second - checksum_size, bytes[first])
    prove swapped[checksum_size..].sum()
      == bytes[checksum_size..].sum() + bytes[first] - bytes[second]
  }
}

// So does any damage to two bytes, in a message of up to `modulus` bytes. Three can go unnoticed.
pub proof fn two_changed_bytes_fail(bytes: [u8], first: Size, a: u8, second: Size, b: u8) {
  require is_intact(bytes), first < second < bytes.size <= modulus
  require a != bytes[first], b != bytes[second]

  spec damaged = bytes.with_item_at(first, a).with_item_at(second, b)
  claim not is_intact(damaged)

  spec covered = bytes[checksum_size..]
  if first >= checksum_size {
    checksum_laws.two_changed_bytes_are_noticed(
      covered,
      first - checksum_size,
      a,
      second - checksum_size,
      b,
    )
  } else if second < checksum_size {
    // The stored checksum changes, and the bytes that it covers don't.
    prove damaged.load_be64(0) != bytes.load_be64(0)
  } else {
    // Both sums change, and only one of the stored ones does.
    prove damaged[checksum_size..] == covered.with_item_at(second - checksum_size, b)
    checksum_laws.changed_byte_moves_both_sums(covered, second - checksum_size, b)
  }
}
