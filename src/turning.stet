// Turns a cut of a tray picture so that its core runs downward.
//
// Pixels are three bytes, which no vector instruction moves as a unit. So eight of them at a time
// are spread into 32-bit lanes, transposed or reversed there, and packed back into 24 bytes.
import ./geometry { Cut, Pixels }

// The bytes from one line of pixels to the next.
pub type Stride = Int where 0 <= it < 1 << 24

type Lanes = [u32; 8]

// `crop` has the pixels of the cut's rectangle, line by line. The turned lines are written `stride`
// bytes apart, from the start of `out`, and the bytes between them are left alone.
pub fn turn(crop: [u8], cut: Cut, edit out: [u8], stride: Stride) {
  require crop.size == 3 * cut.length() * cut.breadth(), 3 * cut.breadth() <= stride
  require (cut.length() - 1) * stride + 3 * cut.breadth() <= out.size

  length = cut.length()
  breadth = cut.breadth()
  if length < 8 or breadth < 8 { return turn_by_pixel(crop, cut, edit out, stride) }

  match cut.direction {
    :right => transpose(crop, length, breadth, true, edit out, stride)
    :left => transpose(crop, length, breadth, false, edit out, stride)
    :down => for line in 0..length {
      out[line * stride..][..3 * breadth].copy_from(crop.chunk(line, 3 * breadth))
    }
    :up => reverse_lines(crop, length, breadth, edit out, stride)
  }
}

// For a sliver that is too small to fill a vector.
fn turn_by_pixel(crop: [u8], cut: Cut, edit out: [u8], stride: Stride) {
  for along in 0..cut.length() {
    for across in 0..cut.breadth() {
      source = cut.source(along, across)
      pixel = (source.y - cut.rect.top) * cut.rect.width() + source.x - cut.rect.left
      out[along * stride..].chunk(across, 3).copy_from(crop.chunk(pixel, 3))
    }
  }
}

// Makes a quarter turn, in tiles of 8 by 8. The mirroring that makes a transpose into a turn is
// free, since it only changes the order in which a tile's lines are loaded or stored. Where a side
// isn't a multiple of 8, its last tile overlaps the one before.
simd fn transpose(
  crop: [u8],
  length: Pixels,
  breadth: Pixels,
  is_clockwise: Bool,
  edit out: [u8],
  stride: Stride,
) {
  require length >= 8, breadth >= 8

  (crop_start, crop_step) = if is_clockwise {
    (3 * length * (breadth - 1), -3 * length)
  } else {
    (0, 3 * length)
  }

  (out_start, out_step) = if is_clockwise { (0, stride) } else { ((length - 1) * stride, -stride) }

  for next_column in 0..length by 8 {
    column = min(next_column, length - 8)
    for next_across in 0..breadth by 8 {
      across = min(next_across, breadth - 8)
      from = crop_start + across * crop_step + 3 * column
      to = out_start + column * out_step + 3 * across
      transpose_tile(crop, from, crop_step, edit out, to, out_step)
    }
  }
}

inline fn transpose_tile(
  crop: [u8],
  from: Int,
  crop_step: Int,
  edit out: [u8],
  to: Int,
  out_step: Int,
) {
  // The first and last lines bound the rest, so these tests stand in for one on each line.
  require 0 <= from <= crop.size - 24, 0 <= from + 7 * crop_step <= crop.size - 24
  require 0 <= to <= out.size - 24, 0 <= to + 7 * out_step <= out.size - 24

  var tile = [[u32(0); 8]; 8], transposed = [[u32(0); 8]; 8]
  for line in 0..8 { tile[line] = load_pixels(crop, from + line * crop_step) }
  for line in 0..8 {
    for k in 0..8 { transposed[line][k] = tile[k][line] }
  }

  for line in 0..8 {
    store_pixels(edit out, to + line * out_step, transposed[line])
  }
}

// Makes a half turn.
simd fn reverse_lines(crop: [u8], length: Pixels, breadth: Pixels, edit out: [u8], stride: Stride) {
  require breadth >= 8

  for line in 0..length {
    from = crop.chunk(length - 1 - line, 3 * breadth)
    edit to = out[line * stride..][..3 * breadth]
    for next_across in 0..breadth by 8 {
      across = min(next_across, breadth - 8)
      pixels = load_pixels(from, 3 * (breadth - 8 - across))
      var reversed = [u32(0); 8]
      for k in 0..8 { reversed[k] = pixels[7 - k] }
      store_pixels(edit to, 3 * across, reversed)
    }
  }
}

// Puts each of eight pixels in the low three bytes of a lane. The two loads overlap, so that
// nothing past the 24 bytes is read, and each half of the vector is shuffled only within itself.
inline fn load_pixels(bytes: [u8], at: Int) -> Lanes {
  require 0 <= at <= bytes.size - 24

  var halves = [u8(0); 32], spread = [u8(0); 32], lanes = [u32(0); 8]
  for k in 0..16 { halves[k] = bytes[at + k] }
  for k in 0..16 { halves[16 + k] = bytes[at + 8 + k] }
  for k in 0..32 { spread[k] = halves[k / 4 * 3 + min(k % 4, 2) + k / 16 * 8] }
  for k in 0..8 { lanes[k] = spread.load_le32(4 * k) }
  lanes
}

inline fn store_pixels(edit bytes: [u8], at: Int, lanes: Lanes) {
  require 0 <= at <= bytes.size - 24

  var spread = [u8(0); 32], packed = [u8(0); 32]
  for k in 0..32 { spread[k] = u8.wrap(lanes[k / 4] >> (8 * (k % 4))) }
  for k in 0..32 { packed[k] = spread[(k / 3 * 4 + k % 3) % 32] }  // The last 8 aren't stored.
  bytes[at..at + 24].copy_from(packed[..24])
}
