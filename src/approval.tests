import ./plain_log

const sample = "resolution 9\r\ntray t\r\nrow A 0 0 9 9 up\r\ndepth 0"

expect with_approval(sample, "A", :down) == "{sample}\r\napprove A down\r\n"
expect with_approval("{sample}\napprove A up", "A", :up) == "{sample}\napprove A up"

table Ending | text: Str {
  bare       | ""
  lf         | "\n"
  crlf       | "\r\n"
  cr         | "\r"
  note       | "\n# approve A left"
}

test "each row has the last approval that it was given, and no other" (
  ending: Ending,
  decisions: List<(Bool, Bool)>,
) {
  rows = "row A 0 0 9 9 right\ndepth 0\nrow AA 0 9 9 9 left{ending.text}"
  var text = plain_log.of_rows(rows, 9)
  var expected: List<Direction?> = [none, none]
  for (is_second, is_left) in decisions.first_items(8) {
    direction: Direction = if is_left { :left } else { :right }
    text = with_approval(text, if is_second { "AA" } else { "A" }, direction)
    expected[Int(is_second)] = direction
    expect core_log.parse(text).rows.map(row => row.approved) == expected
  }
}

test "a reversal that would make the log unusable isn't saved" {
  log = plain_log.of_rows("row A 0 0 9000 9 right\ndepth 0\ndepth 99999.998 at 8000", 1_000_000)
  expect with_approval(log, "A", :right) succeeds
  expect with_approval(log, "A", :left) fails Mistake { message: "this core is too deep", .. }
}
