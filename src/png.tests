// The expected checksums come from zlib.
import codec
import random
import ./canvas { Canvas }
import ./plain_png

// Encodes a band as an export does, `step` lines at a time.
fn band(pixels: [u8], stride: Int, step: Int = 1) -> (List<u8>, Sums) {
  var encoder = BandEncoder(stride / 3, pixels.size / stride), out = List<u8>()
  for some_lines in pixels.chunks(step * stride) {
    lines = some_lines.size / stride
    var canvas = Canvas.white(0, lines, stride / 3, encoder.padding(lines))
    for line in 0..lines {
      at = canvas.offset(0, line)
      canvas.bytes[at..][..stride].copy_from(some_lines.chunk(line, stride))
    }

    encoder.encode(lines, edit canvas.bytes)
    out.extend(canvas.bytes)
  }

  expect out.size == encoder.size()
  (out, encoder.sums)
}

test "a picture of two pixels, in two bands" {
  (first, first_sums) = band([1, 2, 3], 3)
  (second, second_sums) = band([4, 5, 6], 3)
  expect codec.hex(start(1, 2, 1000) + first + second + end(first_sums.join(second_sums)))
    == "89504e470d0a1a0a0000000d494844520000000100000002080200000016e32170"
      + "0000000970485973000003e8000003e801b57b526b00000002494441547801ec1a7ed2"
      + "0000000949444154000400fbff000102033ab6c8f00000000949444154000400fbff0004050603566853"
      + "0000000949444154010000ffff0046001618288d730000000049454e44ae426082"
}

test "a line that's too long for one block is split" {
  (chunk, _) = band(List.filled(65_535, u8(7)), 65_535)
  expect chunk[8..15] == [0, 0xff, 0xff, 0, 0, 0, 7]
  expect chunk[13 + 65_535..chunk.size - 4] == [0, 1, 0, 0xfe, 0xff, 7]
}

fn expect_plain_result(width: Int, height: Int, step: Int) {
  var rng = random.new(7)
  pixels = List.filled_by(3 * width * height, _ => u8(rng.below(256)))
  expect band(pixels, 3 * width, step) == plain_png.band(pixels, 3 * width)
}

type Side = Int where 1 <= it <= 40

test "any band is encoded as the plain version does" (width: Side, height: Side, step: Side) {
  expect_plain_result(width, height, step)
}

test "lines of one, two, three and four blocks are encoded as the plain version does" {
  expect_plain_result(each(21_844, 21_845, 43_690, 65_534, 65_535), 3, 2)
}
