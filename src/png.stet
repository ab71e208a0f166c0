// Writes a PNG a band at a time. Its pixels are stored and not compressed, which keeps an export as
// fast as the disk.
import crc
import ./adler { Sums }
import ./depths { Resolution }

pub const max_height = (1 << 31) - 1

// A stored block holds 65,535 bytes, and one of them may be a line's filter type.
const max_part = 65_534

pub fn start(width: u32, height: u32, resolution: Resolution) -> List<u8> {
  var out: List<u8> = [0x89, 'P', 'N', 'G', '\r', '\n', 0x1a, '\n']
  add_chunk(edit out, "IHDR", (edit body) => {
    body.put_be32(width)
    body.put_be32(height)
    body.extend([8, 2, 0, 0, 0])  // 8-bit red, green and blue, not interlaced
  })

  add_chunk(edit out, "pHYs", (edit body) => {
    body.put_be32(u32(resolution))
    body.put_be32(u32(resolution))
    body.push(1)  // The unit is the meter.
  })

  add_chunk(edit out, "IDAT", (edit body) => body.extend([0x78, 0x01]))  // the zlib header
  out
}

// Returns a chunk with some whole lines of pixels, and its share of the final checksum.
pub fn band(pixels: [u8], stride: Int) -> (List<u8>, Sums) {
  require stride > 0

  var out = List<u8>(), sums = Sums {}
  out.reserve(pixels.size + pixels.size / stride * (1 + 5 * stride.ceil_div(max_part)) + 12)
  add_chunk(edit out, "IDAT", (edit body) => {
    for line in pixels.chunks(stride) {
      var is_line_start = true
      for part in line.chunks(max_part) {
        add_block_header(edit body, u16(part.size + Int(is_line_start)), false)
        block_start = body.size
        if is_line_start { body.push(0) }  // The line isn't filtered.
        body.extend(part)
        sums = sums.join(adler.sums(body[block_start..]))
        is_line_start = false
      }
    }
  })

  (out, sums)
}

// `sums` are those of all the bands, joined in order.
pub fn end(sums: Sums) -> List<u8> {
  var out = List<u8>()
  add_chunk(edit out, "IDAT", (edit body) => {
    add_block_header(edit body, 0, true)
    body.put_be32(sums.checksum())
  })

  add_chunk(edit out, "IEND", (edit _) => {})
  out
}

fn add_block_header(edit out: List<u8>, size: u16, is_last: Bool) {
  out.push(if is_last { 1 } else { 0 })
  out.put_le16(size)
  out.put_le16(~size)
}

// `add_body` appends to `out` itself, so that a band's pixels are only copied once.
fn add_chunk(edit out: List<u8>, name: Str, add_body: fn(edit List<u8>)) {
  start = out.size
  out.put_be32(0)
  out.extend(name)
  add_body(edit out)
  out.store_be32(start, u32(out.size - start - 8))
  out.put_be32(crc.crc32(0, out[start + 4..]))
}
