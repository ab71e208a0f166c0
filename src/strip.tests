import ./findings
import ./geometry { Direction }
import ./plain_log { meters, strip_of }

fn describe(section: Section) -> Text {
  fill: Text = match section.fill {
    :rock(cut, row, left) => "row {row} {cut.extent()} at {left}"
    :lost(_) => "lost"
    :gap => "gap"
  }

  "{section.top}-{section.bottom} {fill}{if section.is_overlap { " overlap" } else { "" }}"
}

test "sections are cut to the range, and a narrow row is centered" {
  strip = strip_of("row A 0 0 100 10 right\ndepth 1\nrow B 0 10 100 5 left\ndepth 1.2")
  expect (strip.top(), strip.bottom(), strip.width) == (1000, 1300, 10)
  expect strip.sections(1090, 1230).map(describe)
    == ["1090-1100 row 0 (90, 100) at 0", "1100-1200 gap", "1200-1230 row 1 (70, 100) at 2"]
  expect strip.sections(0, 1000).is_empty() and strip.sections(1300, 9000).is_empty()
}

test "an overlap shows the earlier rock" {
  strip = strip_of("row A 0 0 100 9 right\ndepth 1\nrow B 0 9 100 9 right\ndepth 1.09")
  expect strip.sections(1090, 2000).map(describe)
    == ["1090-1100 row 0 (90, 100) at 0 overlap", "1100-1190 row 1 (10, 100) at 0"]
}

test "a recorded loss keeps its whole length, even over earlier rock" {
  strip = strip_of("row A 0 0 100 9 right\ndepth 1\nrow B 0 9 100 9 right\ndepth 1.09\nlost 0.03")
  expect strip.sections(1090, 1120).map(describe) == ["1090-1100 lost overlap", "1100-1120 lost"]
}

test "a log with no core is refused" {
  expect strip_of("row A 0 0 100 9 right\nskip 0..100") fails Mistake { log_line: 3, .. }
}

test "margins may touch, but not share a pixel of one tray" {
  (first, second) = ("row A 0 9 20 4 right\ndepth 1", "row B 0 19 20 4 left")
  expect strip_of("{first}\n{second}", 3).width == 10
  expect strip_of("{first}\ntray u\n{second}", 9).width == 22
  expect strip_of("{first}\n{second}", 4) fails Mistake {
    log_line: 5,
    message: "with --margin 4, row B would share pixels with row A",
  }
}

test "a margin may share pixels with a block, or with rock that an overlap hides" {
  rows = "row A 0 9 20 4 right\ndepth 1\nrow B 0 13 30 4 right"
  expect strip_of("{rows}\n{each("skip 0..20", "depth 1")}", 2).width == 8
  expect strip_of("{rows}\n{each("skip 0..19", "depth 1.001")}", 2) fails Mistake { .. }
}

type Side = Int where 1 <= it <= 8
type Small = Int where 0 <= it <= 7

// Each row is at the top left of its own square of the tray, in a grid of two by two. It may have a
// marker at its start, and a loss in a block of one pixel.
data TestRow {
  width: Side,
  height: Side,
  direction: Direction,
  is_reversed: Bool,
  marker: Small?,
  block: Small?,
}

type TestRows = List<TestRow> where 1 <= it.size <= 4

fn rows_text(rows: [TestRow]) -> Text {
  var text = ""
  for index, row in rows {
    (x, y) = (10 + 8 * (index % 2), 10 + 8 * (index / 2))
    text.add("row R{index} {x} {y} {row.width} {row.height} {row.direction.name}\n")
    if index == 0 { text.add("depth 0.005\n") }
    if row.marker is some(marker) { text.add("depth {meters(3 * marker)}\n") }
    if row.block is some(block) {
      at = if row.direction.is_horizontal { x + block % row.width } else { y + block % row.height }
      text.add("lost 0.003 at {at}..{at + 1}\n")
    }

    if row.is_reversed {
      text.add("approve R{index} {geometry.opposite(row.direction).name}\n")
    }
  }

  text
}

// The plain version takes a line of the strip that has no margin, and carries it on at both ends.
fn plain_widened_line(tight: Strip, line: Line, margin: Margin) -> List<Origin> {
  origins = List.filled_by(tight.width, x => tight.origin(x, line))
  width = tight.width + 2 * margin
  left = origins.find_where(origin => origin is not :blank) else panic("the line is in the strip")
  :rock(index, first) = origins[left] else return List.filled(width, origins[left])
  row = tight.log.rows[index]
  List.filled_by(width, x => {
    steps = x - margin - left
    if not -margin <= steps < row.cut.breadth() + margin { return Origin.blank }
    Origin.rock(index, match row.approved else row.cut.direction {
      :right => Point { ..first, y: first.y - steps }
      :left => Point { ..first, y: first.y + steps }
      :down => Point { ..first, x: first.x + steps }
      :up => Point { ..first, x: first.x - steps }
    })
  })
}

test "a margin only widens each line, and is refused just if that would show a tray pixel twice" (
  rows: TestRows,
) {
  (tight, margin) = (strip_of(rows_text(rows)), each(0, 1, 2, 3, 10))
  lines = List.filled_by(tight.bottom() - tight.top(), y => tight.top() + y)
  expected = lines.flat_map(line => plain_widened_line(tight, line, margin))
  points = expected.filter_map(origin => {
    if origin is :rock(_, point) { (point.x, point.y) } else { none }
  })

  if Set.of(points).size < points.size {
    expect strip_of(rows_text(rows), margin) fails Mistake { .. }
    return
  }

  wide = strip_of(rows_text(rows), margin)
  expect (wide.top(), wide.bottom()) == (tight.top(), tight.bottom())
  expect lines.flat_map(line => List.filled_by(wide.width, x => wide.origin(x, line))) == expected
  expect findings.of_depths(wide) == findings.of_depths(tight)
}
