// The expected checksums come from zlib.
import codec

test "a picture of two pixels, in two bands" {
  (first, first_sums) = band([1, 2, 3], 3)
  (second, second_sums) = band([4, 5, 6], 3)
  expect codec.hex(start(1, 2, 1000) + first + second + end(first_sums.join(second_sums)))
    == "89504e470d0a1a0a0000000d494844520000000100000002080200000016e32170"
      + "0000000970485973000003e8000003e801b57b526b00000002494441547801ec1a7ed2"
      + "0000000949444154000400fbff000102033ab6c8f00000000949444154000400fbff0004050603566853"
      + "0000000949444154010000ffff0046001618288d730000000049454e44ae426082"
}

test "a line that's too long for one block is split" {
  (chunk, _) = band(List.filled(65_535, u8(7)), 65_535)
  expect chunk[8..15] == [0, 0xff, 0xff, 0, 0, 0, 7]
  expect chunk[13 + 65_535..chunk.size - 4] == [0, 1, 0, 0xfe, 0xff, 7]
}
