// Turns a cut of a tray picture so that its core runs downward.
//
// Pixels are three bytes, which no vector instruction moves as a unit. So eight of them at a time
// are spread into 32-bit lanes, transposed or reversed there, and packed back into 24 bytes.
part proofs/turning

import ./geometry { Cut, Pixels }
import ./grid { byte_at, is_same_outside }

// The bytes from one line of pixels to the next.
pub type Stride = Int where 0 <= it < 1 << 24

type Lanes = [u32; 8]

// `crop` has the pixels of the cut's rectangle, line by line. The turned lines are written `stride`
// bytes apart, from the start of `out`, and the bytes between them are left alone.
pub fn turn(crop: [u8], cut: Cut, edit out: [u8], stride: Stride) {
  require crop.size == 3 * cut.length() * cut.breadth(), 3 * cut.breadth() <= stride
  require (cut.length() - 1) * stride + 3 * cut.breadth() <= out.size
  claim is_turned(out, old out, stride, crop, cut)

  length = cut.length()
  breadth = cut.breadth()
  if length < 8 or breadth < 8 { return turn_by_pixel(crop, cut, edit out, stride) }

  match cut.direction {
    :right | :left => transpose(crop, cut, edit out, stride)
    :down => copy_lines(crop, cut, edit out, stride)
    :up => reverse_lines(crop, cut, edit out, stride)
  }
}

// Returns a byte of a turned line. It's that color of the pixel that `Cut.source` names.
pub spec fn turned_byte(crop: [u8], cut: Cut, line: Int, column: Int) -> u8 {
  opaque
  if not (0 <= line < cut.length() and 0 <= column < 3 * cut.breadth()) { return 0 }
  point = cut.source(line, column / 3)
  byte_at(
    crop,
    3 * cut.rect.width(),
    point.y - cut.rect.top,
    3 * (point.x - cut.rect.left) + column % 3,
  )
}

// `after` has the turned lines, and is otherwise the same as `before`.
pub spec fn is_turned(after: [u8], before: [u8], stride: Int, crop: [u8], cut: Cut) -> Bool {
  after.size == before.size and every line: Size {
    every column in 0..stride {
      byte_at(after, stride, line, column)
        == if line < cut.length() and column < 3 * cut.breadth() {
          turned_byte(crop, cut, line, column)
        } else {
          byte_at(before, stride, line, column)
        }
    }
  }
}

fn copy_lines(crop: [u8], cut: Cut, edit out: [u8], stride: Stride) {
  proved require fits(crop, cut, out, stride), cut.direction is :down
  claim is_turned(out, old out, stride, crop, cut)

  size = 3 * cut.breadth()
  for line in 0..cut.length() {
    invariant has_lines(out, old out, stride, crop, cut, line)

    spec before = out
    out[line * stride..][..size].copy_from(crop.chunk(line, size))
    proof grid.lines_are_apart(out, before, stride, line, 0, size)
  }
}

// For a sliver that is too small to fill a vector.
fn turn_by_pixel(crop: [u8], cut: Cut, edit out: [u8], stride: Stride) {
  proved require fits(crop, cut, out, stride)
  claim is_turned(out, old out, stride, crop, cut)

  for along in 0..cut.length() {
    invariant has_lines(out, old out, stride, crop, cut, along)

    spec before = out
    for across in 0..cut.breadth() {
      invariant every column in 0..3 * across {
        out[along * stride + column] == turned_byte(crop, cut, along, column)
      }

      source = cut.source(along, across)
      pixel = (source.y - cut.rect.top) * cut.rect.width() + source.x - cut.rect.left
      out[along * stride..].chunk(across, 3).copy_from(crop.chunk(pixel, 3))
    }

    proof grid.lines_are_apart(out, before, stride, along, 0, 3 * cut.breadth())
  }
}

// Makes a quarter turn, in tiles of 8 by 8. The mirroring that makes a transpose into a turn is
// free, since it only changes the order in which a tile's lines are loaded or stored. Where a side
// isn't a multiple of 8, its last tile overlaps the one before.
simd fn transpose(crop: [u8], cut: Cut, edit out: [u8], stride: Stride) {
  require cut.length() >= 8, cut.breadth() >= 8
  proved require fits(crop, cut, out, stride), cut.direction.is_horizontal
  claim is_turned(out, old out, stride, crop, cut)

  (length, breadth, is_clockwise) = (cut.length(), cut.breadth(), cut.direction is :right)
  (crop_start, crop_step) = if is_clockwise {
    (3 * length * (breadth - 1), -3 * length)
  } else {
    (0, 3 * length)
  }

  (out_start, out_step) = if is_clockwise { (0, stride) } else { ((length - 1) * stride, -stride) }

  for next_column in 0..length by 8 {
    column = min(next_column, length - 8)
    for next_across in 0..breadth by 8 {
      invariant has_tiles(out, old out, stride, crop, cut, next_column, next_across)

      across = min(next_across, breadth - 8)
      from = crop_start + across * crop_step + 3 * column
      to = out_start + column * out_step + 3 * across
      spec before = out
      transpose_tile(crop, from, crop_step, edit out, to, out_step)
      proof tile_is_turned(
        out, before, stride, crop, cut, column, across, to, out_step, from, crop_step,
      )
    }
  }
}

inline fn transpose_tile(
  crop: [u8],
  from: Int,
  crop_step: Int,
  edit out: [u8],
  to: Int,
  out_step: Int,
) {
  // The first and last lines bound the rest, so these tests stand in for one on each line.
  require 0 <= from <= crop.size - 24, 0 <= from + 7 * crop_step <= crop.size - 24
  require 0 <= to <= out.size - 24, 0 <= to + 7 * out_step <= out.size - 24
  proved require out_step.abs() >= 24
  claim has_tile(out, old out, to, out_step, crop, from, crop_step)

  var tile = [[u32(0); 8]; 8], transposed = [[u32(0); 8]; 8]
  for line in 0..8 { tile[line] = load_pixels(crop, from + line * crop_step) }
  for line in 0..8 {
    for k in 0..8 { transposed[line][k] = tile[k][line] }
  }

  for line in 0..8 {
    store_pixels(edit out, to + line * out_step, transposed[line])
  }
}

// Makes a half turn.
simd fn reverse_lines(crop: [u8], cut: Cut, edit out: [u8], stride: Stride) {
  require cut.breadth() >= 8
  proved require fits(crop, cut, out, stride), cut.direction is :up
  claim is_turned(out, old out, stride, crop, cut)

  (length, breadth) = (cut.length(), cut.breadth())
  for line in 0..length {
    invariant has_lines(out, old out, stride, crop, cut, line)

    from = crop.chunk(length - 1 - line, 3 * breadth)
    reverse_line(from, breadth, edit out[line * stride..][..3 * breadth])
    prove every column in 0..3 * breadth {
      byte_at(out, stride, line, column) == turned_byte(crop, cut, line, column)
    }
  }
}

inline fn reverse_line(from: [u8], breadth: Pixels, edit to: [u8]) {
  require breadth >= 8, from.size == 3 * breadth, to.size == 3 * breadth
  claim every i in 0..to.size { to[i] == from[3 * (breadth - 1 - i / 3) + i % 3] }

  for next_across in 0..breadth by 8 {
    invariant every i in 0..3 * min(next_across, breadth) {
      to[i] == from[3 * (breadth - 1 - i / 3) + i % 3]
    }

    across = min(next_across, breadth - 8)
    pixels = load_pixels(from, 3 * (breadth - 8 - across))
    var reversed = [u32(0); 8]
    for k in 0..8 { reversed[k] = pixels[7 - k] }
    store_pixels(edit to, 3 * across, reversed)
  }
}

// Puts each of eight pixels in the low three bytes of a lane. The two loads overlap, so that
// nothing past the 24 bytes is read, and each half of the vector is shuffled only within itself.
inline fn load_pixels(bytes: [u8], at: Int) -> Lanes {
  require 0 <= at <= bytes.size - 24
  claim every i in 0..24 { lane_byte(result, i) == bytes[at + i] }

  var halves = [u8(0); 32], spread = [u8(0); 32], lanes = [u32(0); 8]
  for k in 0..16 { halves[k] = bytes[at + k] }
  for k in 0..16 { halves[16 + k] = bytes[at + 8 + k] }
  for k in 0..32 { spread[k] = halves[k / 4 * 3 + min(k % 4, 2) + k / 16 * 8] }
  for k in 0..8 { lanes[k] = spread.load_le32(4 * k) }
  lanes
}

inline fn store_pixels(edit bytes: [u8], at: Int, lanes: Lanes) {
  require 0 <= at <= bytes.size - 24
  claim every i in 0..24 { bytes[at + i] == lane_byte(lanes, i) }
  claim is_same_outside(bytes, old bytes, at, at + 24)

  var spread = [u8(0); 32], packed = [u8(0); 32]
  for k in 0..32 { spread[k] = u8.wrap(lanes[k / 4] >> (8 * (k % 4))) }
  for k in 0..32 { packed[k] = spread[(k / 3 * 4 + k % 3) % 32] }  // The last 8 aren't stored.
  bytes[at..at + 24].copy_from(packed[..24])
}
