import ./core_log

// It has a loss, a gap, an overlap and a narrow row, and its labels get longer at 10 m.
fn sample() -> Strip {
  Strip(core_log.parse("""
    resolution 1000
    tray t
    row A 0 0 60 14 right
      depth 9.900
      lost 0.001 at 31
    row B 0 20 9 60 up
      depth 9.962
    row C 70 0 60 14 left
      depth 10.021
    """))
}

fn ranges(plate: Plate) -> List<(Line, Line)> {
  plate.columns.map(column => (column.sheet.groups.top, column.sheet.groups.bottom))
}

test "columns start at the nearest line, and the last ends with the range" {
  expect ranges(in_columns(sample(), 100, 125, 2, 7500))
    == [(100, 108), (108, 115), (115, 123), (123, 125)]
  expect ranges(in_columns(sample(), 100, 123, 2, 7500)).last() == (115, 123)
  expect ranges(in_columns(sample(), 0, depths.max_line, 1, 900 * depths.max_line))
    == [(0, 90_000_000_000), (90_000_000_000, 100_000_000_000)]
}

test "the picture is as tall as its tallest column, and one with longer labels is wider" {
  plate = in_columns(sample(), 9990, 10_010, 1, 7400)
  expect plate.columns.map(column => (column.left, column.sheet.height()))
    == [(0, 7), (80, 8), (166, 5)]
  expect (plate.width, plate.height) == (242, 8)
}

test "a column may be one line long, but no shorter" {
  expect in_columns(sample(), 0, 3, 1000, 1000).columns.size == 3
  expect in_columns(sample(), 0, each(1, 3), 1, each(0, 999)) fails :too_short
}

test "a picture may be 2,000,000 pixels wide, but no wider" {
  // With their gutters, the columns that end above 10 m take 67 pixels, and the rest 73.
  expect in_columns(sample(), 9968, 37_368, 14, 1000) fails :too_wide  // by 4 pixels
  expect in_columns(sample(), 9943, 37_345, 14, 1000).width == 2_000_000
  expect in_columns(sample(), 0, depths.max_line, 1, 1000) fails :too_wide
}

type ColumnLength = Int where 1000 <= it <= 100_000
type SmallShrink = Int where 1 <= it <= 20

test "each line of the range is in exactly one group of one column" (
  skipped: u8,
  height: u8,
  shrink: SmallShrink,
  length: ColumnLength,
) {
  top = 9850 + Int(skipped)
  var lines = List<Int>()
  for k, column in in_columns(sample(), top, top + height + 1, shrink, length).columns {
    groups = column.sheet.groups
    expect -500 < 1000 * (groups.top - top) - k * length <= 500
    for y in 0..groups.count() {
      for line in groups.start(y)..groups.end(y) { lines.push(line) }
    }
  }

  expect lines == List.filled_by(Int(height) + 1, y => top + y)
}

test "a pixel is traced in the column at or to the left of it" {
  (strip, plate) = (sample(), in_columns(sample(), 9990, 10_010, 1, 7400))
  expect plate.trace(strip, 79, 6) == Traced { line: 9996, origin: :blank }
  expect plate.trace(strip, 79, 7) is none
  expect plate.trace(strip, 85, 7) == Traced { line: 10_004, origin: strip.origin(5, 10_004) }
  expect plate.trace(strip, 1 << 56, 4) == Traced { line: 10_009, origin: :blank }
}
