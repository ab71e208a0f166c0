import ./plain_log { strip_of }
import ./plain_tray { crop, pixel }

// It has a loss, a gap, an overlap and a narrow row, and its labels get longer at 10 m.
fn sample() -> Strip {
  strip_of("""
    row A 0 0 60 14 right
      depth 9.900
      lost 0.001 at 31
    row B 0 20 9 60 up
      depth 9.962
    row C 70 0 60 14 left
      depth 10.021
    """)
}

fn ranges(plate: Plate) -> List<(Line, Line)> {
  plate.columns.map(column => (column.sheet.groups.top, column.sheet.groups.bottom))
}

test "columns start at the nearest line, and the last ends with the range" {
  expect ranges(in_columns(sample(), 100, 125, 2, 7500))
    == [(100, 108), (108, 115), (115, 123), (123, 125)]
  expect ranges(in_columns(sample(), 100, 123, 2, 7500)).last() == (115, 123)
  expect ranges(in_columns(sample(), 0, depths.max_line, 1, 900 * depths.max_line))
    == [(0, 90_000_000_000), (90_000_000_000, 100_000_000_000)]
}

test "the picture is as tall as its tallest column, and one with longer labels is wider" {
  plate = in_columns(sample(), 9990, 10_010, 1, 7400)
  expect plate.columns.map(column => (column.left, column.sheet.height()))
    == [(0, 7), (80, 8), (166, 5)]
  expect (plate.width, plate.height) == (242, 8)
}

test "a column may be one line long, but no shorter" {
  expect in_columns(sample(), 0, 3, 1000, 1000).columns.size == 3
  expect in_columns(sample(), 0, each(1, 3), 1, each(0, 999)) fails :too_short
}

test "a picture may be 2,000,000 pixels wide, but no wider" {
  // With their gutters, the columns that end above 10 m take 67 pixels, and the rest 73.
  expect in_columns(sample(), 9968, 37_368, 14, 1000) fails :too_wide  // by 4 pixels
  expect in_columns(sample(), 9943, 37_345, 14, 1000).width == 2_000_000
  expect in_columns(sample(), 0, depths.max_line, 1, 1000) fails :too_wide
}

type ColumnLength = Int where 1000 <= it <= 100_000
type SmallShrink = Int where 1 <= it <= 20

test "each line of the range is in exactly one group of one column" (
  skipped: u8,
  height: u8,
  shrink: SmallShrink,
  length: ColumnLength,
) {
  top = 9850 + Int(skipped)
  var lines = List<Int>()
  for k, column in in_columns(sample(), top, top + height + 1, shrink, length).columns {
    groups = column.sheet.groups
    expect -500 < 1000 * (groups.top - top) - k * length <= 500
    for y in 0..groups.count() {
      for line in groups.start(y)..groups.end(y) { lines.push(line) }
    }
  }

  expect lines == List.filled_by(Int(height) + 1, y => top + y)
}

test "a pixel is traced in the column at or to the left of it" {
  (strip, plate) = (sample(), in_columns(sample(), 9990, 10_010, 1, 7400))
  expect plate.trace(strip, 79, 6) == Traced { line: 9996, origin: :blank }
  expect plate.trace(strip, 79, 7) is none
  expect plate.trace(strip, 85, 7) == Traced { line: 10_004, origin: strip.origin(5, 10_004) }
  expect plate.trace(strip, 1 << 56, 4) == Traced { line: 10_009, origin: :blank }
}

test "in bands of any size, a plate is its columns' own pictures, level and 10 pixels apart" (
  height: u8,
  shrink: SmallShrink,
  length: ColumnLength,
) {
  strip = sample()
  plate = in_columns(strip, 9890, 9891 + Int(height), shrink, length)
  alone = ranges(plate).map(((top, bottom)) => {
    sheet = Sheet(strip, top, bottom, shrink)
    sheet.draw(strip, 0, sheet.height(), crop)
  })

  var expected = List<u8>(), drawn = List<u8>()
  for y in 0..(alone.map(picture => picture.bottom).max() else 0) {
    for k, picture in alone {
      if k > 0 { expected.grow_by(3 * 10, 255) }
      if y < picture.bottom {
        expected.extend(picture.bytes.chunk(y, 3 * picture.width))
      } else {
        expected.grow_by(3 * picture.width, 255)
      }
    }
  }

  band = each(1, 7, 100)
  for top in 0..plate.height by band {
    drawn.extend(plate.draw(strip, top, min(top + band, plate.height), crop).bytes)
  }

  expect drawn == expected
}

test "every rock pixel of a plate is the tray pixel that trace names, and none is used twice" (
  shrink: SmallShrink,
  length: ColumnLength,
) {
  strip = sample()
  plate = in_columns(strip, 9890, 10_090, shrink, length)
  canvas = plate.draw(strip, 0, plate.height, crop)
  var used = Set<(Int, Int)>()
  for y in 0..plate.height {
    for x in 0..plate.width {
      color = pixel(canvas, x, y)
      match plate.trace(strip, x, y)?.origin {
        some(:rock(_, point)) => {
          expect color == [u8(point.x), u8(point.y), 1] and not used.has((point.x, point.y))
          used.add((point.x, point.y))
        }
        some(_) => expect color[2] != 1
        none => expect color == [255, 255, 255]
      }
    }
  }
}

test "however much it's shrunk, a line of loss, of gap or of overlap never vanishes" {
  strip = sample()
  plate = in_columns(strip, 9900, 10_081, each(1..1001), 50_000)
  canvas = plate.draw(strip, 0, plate.height, crop)
  [first, second, third, _] = plate.columns.map(column => column.left) else panic("it has four")
  loss = pixel(canvas, first, 31 / plate.shrink)
  gap = pixel(canvas, second, 11 / plate.shrink)
  expect loss == [219, 234, 254] or loss == [37, 99, 235]
  expect gap == [243, 244, 246] or gap == [156, 163, 175]
  expect pixel(canvas, third + 14.ceil_div(plate.shrink) + 1, 21 / plate.shrink) == [220, 38, 38]
}
