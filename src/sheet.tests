import ./geometry { Direction, Point }
import ./plain_log { meters, strip_of }
import ./plain_tray { crop, pixel }
import ./turning

const red: Color = [220, 38, 38]

type Side = Int where 1 <= it <= 20
type Small = Int where 0 <= it <= 20

// Each row has its own square of the tray. It may have a marker at its start, and a loss in a block
// whose distances from the start are cut down to fit.
data TestRow {
  length: Side,
  breadth: Side,
  direction: Direction,
  marker: Small?,
  loss: (Side, Small, Small)?,
}

type TestRows = List<TestRow> where 1 <= it.size <= 6

fn TestRow.block(self) -> (Int, Int) {
  (_, a, b) = @loss else return (0, 0)
  start = a % @length
  (start, min(start + b % 4, @length))
}

fn rows_text(rows: [TestRow]) -> Text {
  var text = ""
  for index, row in rows {
    corner = 30 * index
    size = if row.direction.is_horizontal {
      "{row.length} {row.breadth}"
    } else {
      "{row.breadth} {row.length}"
    }

    text.add("row R{index} {corner} {corner} {size} {row.direction.name}\n")
    if index == 0 { text.add("depth 0.005\n") }
    if row.marker is some(marker) { text.add("depth {meters(5 * marker)}\n") }
    if row.loss is some((length, _, _)) {
      (start, end) = row.block()
      (a, b) = if row.direction.is_backward {
        (row.length - end, row.length - start)
      } else {
        (start, end)
      }

      text.add("lost {meters(length)} at {corner + a}..{corner + b}\n")
    }
  }

  text
}

// What a line should show: tray pixels from left to right, or none for a loss.
type Claimant = List<Point>?

// The plain version walks down each row a line at a time, and notes all that claims each line.
fn plain_lines(rows: [TestRow]) -> List<List<Claimant>> {
  var lines = List.filled(400, List<Claimant>()), depth = 5
  for index, row in rows {
    if row.marker is some(marker) { depth = 5 * marker }
    (start, end) = row.block()
    for along in 0..row.length {
      if row.loss is some((length, _, _)) and along == start {
        for _ in 0..length {
          lines[depth].push(none)
          depth += 1
        }
      }

      if start <= along < end { continue }
      lines[depth].push(List.filled_by(row.breadth, across => {
        (x, y) = match row.direction {
          :down => (across, along)
          :up => (row.breadth - 1 - across, row.length - 1 - along)
          :right => (along, row.breadth - 1 - across)
          :left => (row.length - 1 - along, across)
        }

        Point { x: 30 * index + x, y: 30 * index + y }
      }))

      depth += 1
    }
  }

  lines
}

test "any range of any log is drawn and traced as the plain version says" (
  rows: TestRows,
  skipped: Small,
  height: u8,
) {
  strip = strip_of(rows_text(rows))
  sheet = Sheet(strip, skipped, skipped + height + 1)
  canvas = sheet.draw(strip, 0, sheet.height(), crop)
  lines = plain_lines(rows)
  for y in 0..sheet.height() {
    line = skipped + y
    claimants = lines[line]
    is_lost = claimants.any(claimant => claimant is none)
    rock: List<Point> = if is_lost or claimants.is_empty() { [] } else { claimants[0] else [] }
    for x in 0..strip.width {
      drawn = canvas.bytes[canvas.offset(x, y)..][..3]
      match rock.get(x - (strip.width - rock.size) / 2) {
        some(point) => expect drawn == [u8(point.x), u8(point.y), 1]
        none => expect drawn[2] != 1
      }

      match strip.origin(x, line) {
        :rock(row, point) => expect drawn == [u8(point.x), u8(point.y), 1] and point.x / 30 == row
        :lost(_) => expect is_lost
        :gap => expect drawn == gap_paper or drawn == gap_ink
        :blank => expect drawn == [255, 255, 255]
      }

      expect is_lost == (drawn == lost_paper or drawn == lost_ink)
    }

    is_flagged = canvas.bytes[canvas.offset(strip.width + 1, y)..][..3] == red
    expect is_flagged == (claimants.size > 1)
  }
}

// Goes by the full-size picture alone.
fn plain_shown_line(full: Canvas, width: Int, lines: [Int]) -> Int {
  lines.first_where(y => pixel(full, 0, y) == lost_paper or pixel(full, 0, y) == lost_ink)
    else lines.first_where(y => pixel(full, 0, y) == gap_paper or pixel(full, 0, y) == gap_ink)
    else lines.first_where(y => List.filled_by(width, x => pixel(full, x, y)[2]).has(1))
    else lines[0]
}

test "a shrunk sheet has the full-size pixels that the plain version picks, and traces to them" (
  rows: TestRows,
  skipped: Small,
  height: u8,
  small_shrink: Side,
) {
  (strip, shrink) = (strip_of(rows_text(rows)), each(2, small_shrink, 1000))
  (bottom, width) = (skipped + height + 1, (strip.width + shrink - 1) / shrink)
  full = Sheet(strip, skipped, bottom).draw(strip, 0, bottom - skipped, crop)
  sheet = Sheet(strip, skipped, bottom, shrink)
  canvas = sheet.draw(strip, 0, sheet.height(), crop)
  all_lines = List.filled_by(bottom - skipped, y => y)
  groups = all_lines.chunks(shrink).list()
  expect (sheet.width, sheet.height()) == (width + 56, groups.size)
  for y, lines in groups {
    shown = plain_shown_line(full, strip.width, lines)
    for x in 0..width {
      traced = sheet.groups.trace(strip, x, y) else panic("it's in the picture")
      expect traced.line == skipped + shown
      expect traced.origin == strip.origin(x * shrink, traced.line)

      is_stripe = (skipped + x + y) % 8 == 0
      match traced.origin {
        :lost(_) => expect pixel(canvas, x, y) == if is_stripe { lost_ink } else { lost_paper }
        :gap => expect pixel(canvas, x, y) == if is_stripe { gap_ink } else { gap_paper }
        else => expect pixel(canvas, x, y) == pixel(full, x * shrink, shown)
      }
    }

    expect (pixel(canvas, width + 1, y) == red)
      == lines.any(line => pixel(full, strip.width + 1, line) == red)
  }
}

type LongSide = Int where 1 <= it <= 40

test "rock is the same however many crops it takes" (
  width: LongSide,
  height: LongSide,
  direction: Direction,
  bytes_per_crop: u8,
) {
  cut = Cut { rect: Rect { left: 5, top: 9, right: 5 + width, bottom: 9 + height }, direction }
  var canvas = Canvas.white(0, 45, 45), expected = Canvas.white(0, 45, 45)
  draw_rock(edit canvas, 0, cut, 2, 3, 8 * Int(bytes_per_crop), crop)
  at = expected.offset(2, 3)
  turning.turn(crop(0, cut.rect), cut, edit expected.bytes[at..], 3 * 45)
  expect canvas.bytes == expected.bytes
}

test "shrunk rock is the same however many crops it takes" (
  width: LongSide,
  height: LongSide,
  direction: Direction,
  shrink: Side,
  lines_per_crop: Small,
) {
  cut = Cut { rect: Rect { left: 5, top: 9, right: 5 + width, bottom: 9 + height }, direction }
  var canvas = Canvas.white(0, 45, 45), expected = Canvas.white(0, 45, 45)
  pick_rock(edit canvas, 0, cut, shrink, 2, 3, lines_per_crop * shrink * read_cost, crop)
  expected.pick(crop(0, cut.rect), cut, shrink, 2, 3)
  expect canvas.bytes == expected.bytes
}

test "the picture is the same however it's divided into bands" (rows: TestRows, band: Side) {
  (strip, shrink) = (strip_of(rows_text(rows)), each(1, 2, 7))
  sheet = Sheet(strip, 3, 3 + 100 * shrink, shrink)
  var bytes = List<u8>()
  for top in 0..100 by band {
    bytes.extend(sheet.draw(strip, top, min(top + band, 100), crop).bytes)
  }

  expect bytes == sheet.draw(strip, 0, 100, crop).bytes
}
