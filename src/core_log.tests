const start = "resolution 1000\ntray one.ppm\nrow A 10 20 100 30 right\n"

test "a log with every kind of line" {
  log = parse(
    "\u{feff}# Hole 7\r\nresolution 2500\r\n\ntray box #1.ppm\nrow A 10 20 100 30 left\n"
      + "  depth 12.5\n\tlost 0.25 at 100\n  depth 13 at 40..50\n  skip 20..10\n"
  )
  expect log.resolution == 2500
  expect log.trays == [Tray { picture: "box #1.ppm", log_line: 4 }]
  expect log.rows[0].cut
    == Cut { rect: Rect { left: 10, top: 20, right: 110, bottom: 50 }, direction: :left }
  expect log.rows[0].marks == [
    Mark { meaning: :depth(12.5), start: 0, end: 0, log_line: 6 },
    Mark { meaning: :lost(0.25), start: 10, end: 10, log_line: 7 },
    Mark { meaning: :depth(13), start: 60, end: 70, log_line: 8 },
    Mark { meaning: :skip, start: 90, end: 100, log_line: 9 },
  ]
}

test "a place in a vertical row is a y coordinate" {
  mark = parse("{start}row B 200 20 30 100 down\nskip 25..30").rows[1].marks[0]
  expect (mark.start, mark.end) == (5, 10)
}

fn refusal(text: Str) -> Text {
  _ = parse(text) catch mistake { return "{mistake.log_line}: {mistake.message}" }
  "accepted"
}

test "each mistake is named, with its line" {
  expect refusal("") == "1: the log gives no resolution"
  expect refusal("resolution 5\ntray a") == "2: the log has no rows"
  expect refusal("resolution 0") == "1: the resolution has to be from 1 to 1000000 pixels per meter"
  expect refusal("row A 0 0 1 1 up") == "1: a row needs a tray above it"
  expect refusal("{start}resolution 5") == "4: a hole has only one resolution"
  expect refusal("{start}tray one.ppm") == "4: one.ppm is already used on line 2"
  expect refusal("{start}tray two.ppm\ndepth 1") == "5: a mark needs a row above it"
  expect refusal("{start}row A 0 0 1 1 up") == "4: there's already a row named A"
  expect refusal("{start}row B 0 49 11 5 up") == "4: row B shares pixels with row A"
  expect refusal("{start}row B 0 0 0 1 up") == "4: a row can't be empty"
  expect refusal("{start}row B 999999 0 2 1 up") == "4: the row is outside any picture"
  expect refusal("{start}row B -1 0 1 1 up")
    == `4: expected pixels from 0 to 1000000, but found "-1"`
  expect refusal("{start}row B 0 0 1 1 north")
    == `4: expected right, left, down or up, but found "north"`
  expect refusal("{start}depth 1,5") == `4: expected meters such as 12.345, but found "1,5"`
  expect refusal("{start}lost 1 at 9") == "4: 9 is outside its row, which spans 10..110"
  expect refusal("{start}skip 50..111") == "4: 50..111 is outside its row, which spans 10..110"
  expect refusal("{start}approve B left") == "4: there's no row named B above this line"
  expect refusal("{start}approve A up") == "4: row A can only run right or left"
  expect refusal("{start}skip 50") == "4: expected skip FROM..TO"
  expect refusal("{start}row B\u{1b} 0 0 1 1 up") == "4: there's a control character in this line"
}

test "rows in different trays may have the same rectangle" {
  expect refusal("{start}tray two.ppm\nrow B 10 20 100 30 right") == "accepted"
}

table Entry | text: Str {
  blank     | ""
  spaces    | " \t"
  hash      | "#"
  comment   | "  # washed\taway \u{1b}"
  loss      | "  lost 0.05 at 50"
  marker    | "depth 2"
  block     | "skip 20..30"
  approval  | "approve A left"
}

table LineEnd | text: Str {
  lf          | "\n"
  crlf        | "\r\n"
  cr          | "\r"
}

fn meaning_of(text: Str) -> (List<Meaning>, Direction?) {
  row = parse(text).rows[0]
  (row.marks.map(mark => mark.meaning), row.approved)
}

test "whatever its line ends, a log means what an editor shows, or is refused where it wouldn't" (
  entries: List<(Entry, LineEnd)>,
) {
  var text: Text = start, shown: Text = start
  var log_line = 4, has_text = false, joined_line: Int? = none
  for (entry, end) in entries.first_items(8) {
    text.add("{entry.text}{end.text}")
    shown.add("{entry.text}\n")
    if not entry.text.is_blank() {
      if has_text { joined_line = joined_line else log_line }
      has_text = true
    }

    if end is not :cr {
      log_line += 1
      has_text = false
    }
  }

  if joined_line is some(line) {
    expect refusal(text) == "{line}: there's a control character in this line"
  } else {
    expect meaning_of(text) == meaning_of(shown)
  }
}
