test sum {
  ""          => Checksum { low: 1, high: 0 }
  [0, 0, 0]   => Checksum { low: 1, high: 3 }
  [1, 2]      => Checksum { low: 4, high: 6 }
  [2, 1]      => Checksum { low: 4, high: 7 }
  // Adler-32's well-known answer, since this text is too short for either modulus to matter.
  "Wikipedia" => Checksum { low: 0x0398, high: 0x11e6 }
}

test "both sums wrap at the modulus" {
  largest = Checksum { low: modulus - 1, high: modulus - 1 }
  expect largest.extended([1]) == Checksum { low: 0, high: modulus - 1 }
  expect largest.extended([255]) == Checksum { low: 254, high: 253 }
}

test "a message can be summed in pieces" (first: List<u8>, second: List<u8>) {
  expect sum(first).extended(second) == sum(first + second)
}

test Checksum.from_bits {
  0x0000_11e6_0000_0398 => Checksum { low: 0x0398, high: 0x11e6 }
  0xffff_fffa_ffff_fffa => Checksum { low: modulus - 1, high: modulus - 1 }
  0x0000_0000_ffff_fffb => none
  0xffff_fffb_0000_0000 => none
}
