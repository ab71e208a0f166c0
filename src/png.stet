// Writes a PNG a band at a time. Its pixels are stored and not compressed, which keeps an export as
// fast as the disk.
import crc
import ./adler { Sums }
import ./canvas { Padding, Width }

pub const max_height = (1 << 31) - 1

// A stored block holds 65,535 bytes, and one of them may be a line's filter type.
const max_part = 65_534

// With no pixels to the meter, the file states no scale.
pub fn start(width: u32, height: u32, pixels_per_meter: u32) -> List<u8> {
  var out: List<u8> = [0x89, 'P', 'N', 'G', '\r', '\n', 0x1a, '\n']
  add_chunk(edit out, "IHDR", (edit body) => {
    body.put_be32(width)
    body.put_be32(height)
    body.extend([8, 2, 0, 0, 0])  // 8-bit red, green and blue, not interlaced
  })

  if pixels_per_meter > 0 {
    add_chunk(edit out, "pHYs", (edit body) => {
      body.put_be32(pixels_per_meter)
      body.put_be32(pixels_per_meter)
      body.push(1)  // The unit is the meter.
    })
  }

  add_chunk(edit out, "IDAT", (edit body) => body.extend([0x78, 0x01]))  // the zlib header
  out
}

// Encodes a band of whole lines as one chunk, where they were drawn and some lines at a time.
// `sums` is the share of the final checksum of those so far.
pub type BandEncoder {
  pub readonly width: Width,
  pub readonly height: Size,
  pub readonly lines_done: Size = 0,
  crc: u32 = 0,
  pub readonly sums: Sums = Sums {},
}

pub fn BandEncoder.new(width: Width, height: Size) -> BandEncoder { BandEncoder { width, height } }

// Returns the bytes that the band takes in the file.
pub fn BandEncoder.size(self) -> Size { 8 + @body_size() + 4 }

fn BandEncoder.body_size(self) -> Size { @height * (line_padding(@width) + 3 * @width) }

// A line has a filter type, and a header for each of its blocks.
pub fn line_padding(width: Width) -> Size { 1 + 5 * (3 * width).ceil_div(max_part) }

// Returns the room that the next `lines` lines have to be drawn with.
pub fn BandEncoder.padding(self, lines: Size) -> Padding {
  Padding {
    start: if @lines_done == 0 { 8 } else { 0 },
    line: line_padding(@width),
    end: if @lines_done + lines == @height { 4 } else { 0 },
  }
}

// Fills in that padding, which makes `bytes` the next part of the file.
pub fn BandEncoder.encode(edit self, lines: Size, edit bytes: [u8]) {
  require 0 < lines <= @height - @lines_done
  claim @lines_done == old @lines_done + lines

  padding = @padding(lines)
  if padding.start > 0 {
    bytes.store_be32(0, u32(@body_size()))
    bytes[4..8].copy_from("IDAT")
    @crc = crc.crc32(0, "IDAT")
  }

  for index in 0..lines {
    edit line = bytes[padding.start..].chunk(index, padding.line + 3 * @width)
    @sums = @sums.join(encode_line(edit line, padding.line))
    @crc = crc.crc32(@crc, line)
  }

  @lines_done += lines
  if padding.end > 0 { bytes.store_be32(bytes.size - 4, @crc) }
}

// The pixels of every block but the last move up into the padding, to make room for the next
// header.
fn encode_line(edit line: [u8], padding: Size) -> Sums {
  var sums = Sums {}, to = 0
  for from in padding..line.size by max_part {
    part = min(max_part, line.size - from)
    filter_size = Int(from == padding)
    size = filter_size + part
    line[to..][..5].copy_from(block_header(u16(size), false))
    if filter_size > 0 { line[5] = 0 }  // The line isn't filtered.
    if from + part < line.size { line.copy_items(from, to + 5 + filter_size, part) }
    sums = sums.join(adler.sums(line[to + 5..][..size]))
    to += 5 + size
  }

  sums
}

// `sums` are those of all the bands, joined in order.
pub fn end(sums: Sums) -> List<u8> {
  var out = List<u8>()
  add_chunk(edit out, "IDAT", (edit body) => {
    body.extend(block_header(0, true))
    body.put_be32(sums.checksum())
  })

  add_chunk(edit out, "IEND", (edit _) => {})
  out
}

fn block_header(size: u16, is_last: Bool) -> [u8; 5] {
  [low, high] = size.le_bytes()
  [if is_last { 1 } else { 0 }, low, high, ~low, ~high]
}

fn add_chunk(edit out: List<u8>, name: Str, add_body: fn(edit List<u8>)) {
  start = out.size
  out.put_be32(0)
  out.extend(name)
  add_body(edit out)
  out.store_be32(start, u32(out.size - start - 8))
  out.put_be32(crc.crc32(0, out[start + 4..]))
}
