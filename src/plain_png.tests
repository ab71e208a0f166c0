// The plain way to encode a band of a PNG, for the tests of png and export.
import crc
import ./adler { Sums }

// Copies whole lines of pixels into a chunk. Returns it, and its share of the final checksum.
pub fn band(pixels: [u8], stride: Int) -> (List<u8>, Sums) {
  var body = copy "IDAT".bytes, sums = Sums {}
  for line in pixels.chunks(stride) {
    var block: List<u8> = [0]  // The line isn't filtered.
    for part in line.chunks(65_534) {
      block.extend(part)
      body.push(0)
      body.put_le16(u16(block.size))
      body.put_le16(~u16(block.size))
      body.extend(block)
      sums = sums.join(adler.sums(block))
      block.clear()
    }
  }

  (concat([u32(body.size - 4).be_bytes(), body, crc.crc32(0, body).be_bytes()]), sums)
}
