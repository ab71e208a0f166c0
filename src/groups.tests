import ./plain_log { strip_of }

// It has rock on lines 10 to 20, a gap to 22, rock to 25, a loss to 26 and rock to 33, whose last
// line also starts the rock that runs to 42.
fn sample() -> Strip {
  strip_of("""
    row A 0 0 10 5 right
      depth 0.010
    row B 0 5 10 5 right
      depth 0.022
      lost 0.001 at 3
    row C 0 10 10 5 right
      depth 0.032
    """)
}

fn shown_lines(top: Line, bottom: Line, shrink: Shrink) -> List<Line> {
  (strip, groups) = (sample(), Groups { top, bottom, shrink })
  List.filled_by(groups.count(), y => groups.shown_line(strip, y))
}

test "a group shows its first line of a loss, or else of a gap, or else of rock, or else its first" {
  expect shown_lines(3, 48, 4) == [3, 10, 11, 15, 20, 25, 27, 31, 35, 39, 43, 47]
  expect shown_lines(0, 50, 1000) == [25]
}

test "a short last group shows nothing from below the range" {
  expect shown_lines(0, 25, 1000) == [20]
  expect shown_lines(0, 20, 1000) == [10]
  expect shown_lines(0, 10, 1000) == [0]
}

test "across, the pixels at multiples of the shrink are kept" {
  groups = Groups { top: 10, bottom: 42, shrink: 4 }
  expect groups.trace(sample(), 1, 1) == Traced { line: 14, origin: sample().origin(4, 14) }
  expect groups.trace(sample(), each(2, 1 << 56), 3) == Traced { line: 25, origin: :blank }
}

fn describe(section: Section) -> Text {
  fill: Text = match section.fill {
    :rock(cut, row, _) => "row {row} from {cut.extent().0}"
    :lost(_) => "lost"
    :gap => "gap"
  }

  "{section.top}-{section.bottom} {fill}{if section.is_overlap { " overlap" } else { "" }}"
}

test "groups in one length of rock share a section, and a group with any overlap has its own" {
  expect Groups { top: 4, bottom: 60, shrink: 3 }.sections(sample(), 0, 19).map(describe) == [
    "2-5 row 0 from 0",
    "5-6 gap",
    "6-7 row 1 from 0",
    "7-8 lost",
    "8-9 row 1 from 5",
    "9-10 row 1 from 8 overlap",
    "10-12 row 2 from 2",
    "12-13 row 2 from 8",
  ]
}

test "a range that ends above the core has no section" {
  expect Groups { top: 4, bottom: 9, shrink: 100 }.sections(sample(), 0, 1).is_empty()
}
