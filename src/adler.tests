fn plain_checksum(bytes: [u8]) -> u32 {
  var low = 1, high = 0
  for byte in bytes {
    low = (low + byte) % 65_521
    high = (high + low) % 65_521
  }

  u32(high * 65_536 + low)
}

expect sums("Wikipedia").checksum() == 0x11e6_0398

test "joined sums give the plain version's checksum" (first: List<u8>, second: List<u8>, n: u8) {
  repeated = second.first_items(100).repeat(n)
  expect sums(first).join(sums(repeated)).checksum() == plain_checksum(first + repeated)
}

test "the largest sums don't wrap" {
  bytes = List.filled(max_bytes, u8(255))
  expect sums(bytes).join(sums(bytes)).checksum() == plain_checksum(bytes + bytes)
}
