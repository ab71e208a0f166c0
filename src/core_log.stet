// Reads a hole's log: its trays, their rows, and the marks in each row. README.md has the format.
import ./depths { Depth, Resolution }
import ./geometry { Cut, Direction, Pixels, Rect }

pub type CoreLog {
  pub readonly resolution: Resolution,
  pub readonly trays: List<Tray>,
  pub readonly rows: List<Row>,
}
  claim are_apart(@rows, @trays.size), every row in @rows { has_marks_in_order(row) }

// Each row is in one of the trays, and no two rows of a tray share a pixel.
pub spec fn are_apart(rows: [Row], tray_count: Int) -> Bool {
  every j in 0..rows.size {
    0 <= rows[j].tray < tray_count and every i in 0..j {
      rows[i].tray < rows[j].tray
        or (rows[i].tray == rows[j].tray and not rows[i].cut.rect.overlaps(rows[j].cut.rect))
    }
  }
}

// The marks are in the order that they were written.
pub spec fn has_marks_in_order(row: Row) -> Bool {
  every j in 0..row.marks.size {
    every i in 0..j { row.marks[i].log_line < row.marks[j].log_line }
  }
}

pub data Tray { picture: Text, log_line: Int }

// `tray` is an index into the log's trays. `cut` has the direction on the row's own line, and
// `approved` has the one that the user last approved.
pub data Row {
  name: Text,
  tray: Int,
  cut: Cut,
  marks: List<Mark> = [],
  approved: Direction? = none,
  log_line: Int,
} where approved is not some(direction) or direction.is_horizontal == cut.direction.is_horizontal

pub fn Row.is_reversed(self) -> Bool { @approved == geometry.opposite(@cut.direction) }

// Says why the row can't run in a direction, if it can't.
pub fn Row.refusal(self, direction: Direction) -> Text? {
  if direction.is_horizontal == @cut.direction.is_horizontal { return none }
  "row {@name} can only run {@cut.direction.name} or {geometry.opposite(@cut.direction).name}"
}

// `start` and `end` count from the start of the row. The pixels between them aren't rock.
pub data Mark { meaning: Meaning, start: Pixels, end: Pixels, log_line: Int } where start <= end

pub type Meaning = depth(Depth) | lost(Depth) | skip

// Something in the log that has to be corrected before a strip can be made.
pub data Mistake { log_line: Int, message: Text }

type Parser {
  log_line: Int = 0,
  resolution: Resolution? = none,
  trays: List<Tray> = [],
  rows: List<Row> = [],
  row_by_name: Map<Text, Int> = Map(),
}
  claim are_apart(@rows, @trays.size), every row in @rows { has_marks_in_order(row) }
  claim every name, index in @row_by_name { 0 <= index < @rows.size and @rows[index].name == name }
  claim every index, row in @rows { @row_by_name.get(row.name) == index }

spec fn Parser.approval(self, name: Str) -> Direction? {
  index = @row_by_name.get(name) else return none
  @rows[index].approved
}

spec fn are_marked_above(rows: [Row], log_line: Int) -> Bool {
  every row in rows {
    every mark in row.marks { mark.log_line < log_line }
  }
}

// Returns the direction if the line reads `approve NAME DIRECTION`.
spec fn approval_on(line: Str, name: Str) -> Direction? {
  words = line.word_list()
  if words.size != 3 or words[0] != "approve".bytes or words[1] != name.bytes { return none }
  Direction.all.first_where(direction => direction.name.bytes == words[2])
}

spec fn last_approval(lines: [Str], name: Str) -> Direction? {
  last = lines.last() else return none
  approval_on(last.trim(), name) else last_approval(lines[..lines.size - 1], name)
}

pub fn parse(text: Str) -> CoreLog {
  // A row has the last approval that the log gives it, and no other.
  claim if succeeds {
    every row in result.rows {
      row.approved == last_approval(text.trim_prefix("\u{feff}").lines(), row.name)
    }
  }

  var parser = Parser {}
  lines = text.trim_prefix("\u{feff}").lines()
  for at, line in lines {
    invariant every name: Text { parser.approval(name) == last_approval(lines[..at], name) }

    parser.log_line += 1
    parser.add(line.trim())
  }

  resolution = parser.resolution else fail parser.mistake("the log gives no resolution")
  if parser.rows.is_empty() { fail parser.mistake("the log has no rows") }
  CoreLog { resolution, trays: parser.trays, rows: parser.rows }
}

fn Parser.mistake(self, message: Str) -> Mistake {
  Mistake { log_line: max(@log_line, 1), message }
}

fn Parser.add(edit self, line: Str) {
  proved require are_marked_above(@rows, @log_line)
  claim are_marked_above(@rows, @log_line + 1)
  claim if succeeds {
    every name: Text {
      @approval(name) == (approval_on(line, name) else (old self).approval(name))
    }
  }

  // An editor may show what follows a carriage return as a new line, so no comment can hide it.
  if line.is_empty() or (line.starts_with("#") and not line.has('\r')) { return }
  if line.chars.any(c => c != '\t' and c.is_unsafe_to_print()) {
    fail @mistake("there's a control character in this line")
  }

  words = line.words().list()
  match words {
    ["resolution", number] => @set_resolution(number)
    ["tray", _, ..] => @add_tray(line.trim_prefix("tray").trim())
    ["row", name, x, y, width, height, direction] => {
      @add_row(name, Cut { rect: @rect(x, y, width, height), direction: @direction(direction) })
    }
    ["depth", meters] => @add_mark(:depth(@meters(meters)), none)
    ["depth", meters, "at", place] => @add_mark(:depth(@meters(meters)), place)
    ["lost", meters] => @add_mark(:lost(@meters(meters)), none)
    ["lost", meters, "at", place] => @add_mark(:lost(@meters(meters)), place)
    ["skip", place] if place.contains("..") => @add_mark(:skip, place)
    ["approve", name, direction] => @approve(name, @direction(direction))
    else => fail @mistake("expected {usage(words[0])}")
  }
}

table usage(keyword: Str) -> Str {
  "resolution" => "resolution PIXELS_PER_METER"
  "tray"       => "tray PICTURE"
  "row"        => "row NAME X Y WIDTH HEIGHT DIRECTION"
  "depth"      => "depth METERS, or depth METERS at PLACE"
  "lost"       => "lost METERS, or lost METERS at PLACE"
  "skip"       => "skip FROM..TO"
  "approve"    => "approve ROW DIRECTION"
  else         => "resolution, tray, row, depth, lost, skip or approve"
}

fn Parser.set_resolution(edit self, word: Str) {
  if @resolution is not none { fail @mistake("a hole has only one resolution") }
  @resolution =
    Resolution.of(word.parse_digits(10) else fail @bad_resolution()) else fail @bad_resolution()
}

fn Parser.bad_resolution(self) -> Mistake {
  @mistake("the resolution has to be from 1 to 1000000 pixels per meter")
}

fn Parser.add_tray(edit self, picture: Str) {
  if @trays.first_where(tray => tray.picture == picture) is some(earlier) {
    fail @mistake("{picture} is already used on line {earlier.log_line}")
  }

  @trays.push(Tray { picture, log_line: @log_line })
}

fn Parser.add_row(edit self, name: Str, cut: Cut) {
  if @trays.is_empty() { fail @mistake("a row needs a tray above it") }
  if @row_by_name.has(name) { fail @mistake("there's already a row named {name}") }
  tray = @trays.size - 1
  for earlier in reverse @rows {
    if earlier.tray != tray { break }
    if earlier.cut.rect.overlaps(cut.rect) {
      fail @mistake("row {name} shares pixels with row {earlier.name}")
    }
  }

  @row_by_name[name] = @rows.size
  @rows.push(Row { name, tray, cut, log_line: @log_line })
}

fn Parser.approve(edit self, name: Str, direction: Direction) {
  index = @row_by_name.get(name) else fail @mistake("there's no row named {name} above this line")
  if @rows[index].refusal(direction) is some(message) { fail @mistake(message) }
  @rows[index].approved = direction
}

// A mark with no place is at the start of its row.
fn Parser.add_mark(edit self, meaning: Meaning, place: Str?) {
  proved require are_marked_above(@rows, @log_line)

  some(row) = @rows.last() else fail @mistake("a mark needs a row above it")
  if row.tray != @trays.size - 1 { fail @mistake("a mark needs a row above it") }
  (start, end) = if place is some(word) { @span(word, row.cut) } else { (0, 0) }
  @rows[@rows.size - 1].marks.push(Mark { meaning, start, end, log_line: @log_line })
}

// Reads a picture coordinate or a range of them, as distances from the start of the row.
fn Parser.span(self, word: Str, row: Cut) -> (Pixels, Pixels) {
  (first, second) = word.cut_text("..")
  a = @pixels(first)
  b = @pixels(second else first)
  (low, high) = row.extent()
  if min(a, b) < low or max(a, b) > high {
    fail @mistake("{word} is outside its row, which spans {low}..{high}")
  }

  if row.direction.is_backward {
    (high - max(a, b), high - min(a, b))
  } else {
    (min(a, b) - low, max(a, b) - low)
  }
}

fn Parser.rect(self, x: Str, y: Str, width: Str, height: Str) -> Rect {
  left = @pixels(x)
  top = @pixels(y)
  right = left + @pixels(width)
  bottom = top + @pixels(height)
  if right == left or bottom == top { fail @mistake("a row can't be empty") }
  if max(right, bottom) > geometry.max_side { fail @mistake("the row is outside any picture") }
  Rect { left, top, right, bottom }
}

fn Parser.pixels(self, word: Str) -> Pixels {
  if word.parse_digits(10) is some(number) and number <= geometry.max_side { return number }
  fail @mistake("expected pixels from 0 to {geometry.max_side}, but found \"{word}\"")
}

fn Parser.meters(self, word: Str) -> Depth {
  depths.read(word) else fail @mistake("expected meters such as 12.345, but found \"{word}\"")
}

fn Parser.direction(self, word: Str) -> Direction {
  Direction.from_name(word)
    else fail @mistake("expected right, left, down or up, but found \"{word}\"")
}
