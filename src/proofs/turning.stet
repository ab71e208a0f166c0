// The steps that lead to `turn`'s claim.
part of turning

// What `turn` requires.
spec fn fits(crop: [u8], cut: Cut, out: [u8], stride: Stride) -> Bool {
  crop.size == 3 * cut.length() * cut.breadth()
    and 3 * cut.breadth() <= stride
    and (cut.length() - 1) * stride + 3 * cut.breadth() <= out.size
}

// The first `lines` are turned.
spec fn has_lines(
  after: [u8],
  before: [u8],
  stride: Int,
  crop: [u8],
  cut: Cut,
  lines: Int,
) -> Bool {
  after.size == before.size and every line: Size {
    every column in 0..stride {
      byte_at(after, stride, line, column)
        == if line < lines and column < 3 * cut.breadth() {
          turned_byte(crop, cut, line, column)
        } else {
          byte_at(before, stride, line, column)
        }
    }
  }
}

// Returns one of the 24 bytes of eight pixels.
spec fn lane_byte(lanes: Lanes, i: Int) -> u8 {
  require 0 <= i < 24

  lane = lanes[i / 3]
  u8.wrap(if i % 3 == 0 { lane } else if i % 3 == 1 { lane >> 8 } else { lane >> 16 })
}

// Returns the line that a column of the crop is turned into, or the column that a line came from.
spec fn line_of(cut: Cut, column: Int) -> Int {
  if cut.direction is :right { column } else { cut.length() - 1 - column }
}

// Returns the line of the crop that has the pixels at this distance from the left side.
spec fn crop_line(cut: Cut, across: Int) -> Int {
  if cut.direction is :right { cut.breadth() - 1 - across } else { across }
}

// The crop's first `columns` are turned, and so are `across` pixels of the next tiles' lines.
spec fn has_tiles(
  after: [u8],
  before: [u8],
  stride: Int,
  crop: [u8],
  cut: Cut,
  columns: Int,
  across: Int,
) -> Bool {
  after.size == before.size and every line: Size {
    every column in 0..stride {
      byte_at(after, stride, line, column)
        == if line < cut.length()
            and column < 3 * cut.breadth()
            and (line_of(cut, line) < columns
              or (line_of(cut, line) < columns + 8 and column < 3 * across)) {
                turned_byte(crop, cut, line, column)
              } else {
                byte_at(before, stride, line, column)
              }
    }
  }
}

spec fn tile_byte(bytes: [u8], start: Int, step: Int, line: Int, i: Int) -> u8 {
  opaque
  bytes.get(start + line * step + i) else 0
}

// Eight lines of eight pixels were transposed from `crop`, and nothing else was written.
spec fn has_tile(
  after: [u8],
  before: [u8],
  to: Int,
  out_step: Int,
  crop: [u8],
  from: Int,
  crop_step: Int,
) -> Bool {
  after.size == before.size
    and (every line in 0..8 {
      every i in 0..24 {
        tile_byte(after, to, out_step, line, i)
          == tile_byte(crop, from, crop_step, i / 3, 3 * line + i % 3)
      }
    })
    and every i in 0..after.size {
      after[i] == before[i] or any line in 0..8 { 0 <= i - (to + line * out_step) < 24 }
    }
}

// The tile that starts at the crop's column `first` lands on eight lines, and changes no others.
proof fn tile_is_turned(
  after: [u8],
  before: [u8],
  stride: Int,
  crop: [u8],
  cut: Cut,
  first: Int,
  across: Int,
  to: Int,
  out_step: Int,
  from: Int,
  crop_step: Int,
) {
  require cut.direction.is_horizontal, 3 * cut.breadth() <= stride
  require 0 <= first <= cut.length() - 8, 0 <= across <= cut.breadth() - 8
  require to == line_of(cut, first) * stride + 3 * across
  require out_step == if cut.direction is :right { stride } else { -stride }
  require crop_step == if cut.direction is :right { -3 * cut.length() } else { 3 * cut.length() }
  require from == crop_line(cut, across) * 3 * cut.length() + 3 * first
  require has_tile(after, before, to, out_step, crop, from, crop_step)
  claim every line: Size {
    every column in 0..stride {
      byte_at(after, stride, line, column)
        == if 0 <= line_of(cut, line) - first < 8 and 0 <= column - 3 * across < 24 {
          turned_byte(crop, cut, line, column)
        } else {
          byte_at(before, stride, line, column)
        }
    }
  } by {
    k = line_of(cut, line) - first
    i = column - 3 * across
    if 0 <= k < 8 and 0 <= i < 24 {
      prove byte_at(after, stride, line, column) == tile_byte(after, to, out_step, k, i)
    } else {
      prove every j in 0..8 { not 0 <= line * stride + column - (to + j * out_step) < 24 } by {
        // The byte may be above the tile's line, or below it.
        grid.lines_are_in_order(stride, line, line_of(cut, first + j))
        grid.lines_are_in_order(stride, line_of(cut, first + j), line)
      }
    }
  }
}
