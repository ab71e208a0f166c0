import ./core_log

fn strip_of(rows: Str) -> Strip { Strip(core_log.parse("resolution 1000\ntray t\n{rows}")) }

fn describe(section: Section) -> Text {
  fill: Text = match section.fill {
    :rock(cut, row, left) => "row {row} {cut.extent()} at {left}"
    :lost(_) => "lost"
    :gap => "gap"
  }

  "{section.top}-{section.bottom} {fill}{if section.is_overlap { " overlap" } else { "" }}"
}

test "sections are cut to the range, and a narrow row is centered" {
  strip = strip_of("row A 0 0 100 10 right\ndepth 1\nrow B 0 10 100 5 left\ndepth 1.2")
  expect (strip.top(), strip.bottom(), strip.width) == (1000, 1300, 10)
  expect strip.sections(1090, 1230).map(describe)
    == ["1090-1100 row 0 (90, 100) at 0", "1100-1200 gap", "1200-1230 row 1 (70, 100) at 2"]
  expect strip.sections(0, 1000).is_empty() and strip.sections(1300, 9000).is_empty()
}

test "an overlap shows the earlier rock" {
  strip = strip_of("row A 0 0 100 9 right\ndepth 1\nrow B 0 9 100 9 right\ndepth 1.09")
  expect strip.sections(1090, 2000).map(describe)
    == ["1090-1100 row 0 (90, 100) at 0 overlap", "1100-1190 row 1 (10, 100) at 0"]
}

test "a recorded loss keeps its whole length, even over earlier rock" {
  strip = strip_of("row A 0 0 100 9 right\ndepth 1\nrow B 0 9 100 9 right\ndepth 1.09\nlost 0.03")
  expect strip.sections(1090, 1120).map(describe) == ["1090-1100 lost overlap", "1100-1120 lost"]
}

test "a log with no core is refused" {
  expect strip_of("row A 0 0 100 9 right\nskip 0..100") fails Mistake { log_line: 3, .. }
}
