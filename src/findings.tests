import ./core_log
import ./plain_log { meters, strip_of }

const row_a = "row A 0 0 100 9 right\ndepth 1\n"  // on lines 3 and 4
const row_b = "row B 0 9 100 9 right\n"

fn report(rows: Str, resolution: Int = 1000) -> List<Text> {
  strip = strip_of(rows, resolution: resolution)
  of_depths(strip).map(finding => finding.text(strip))
}

fn clash_lines(rows: Str, resolution: Int = 1000) -> List<Text> {
  report(rows, resolution).filter(line => line.contains("clash"))
}

fn lines_from(top: Int, bottom: Int) -> List<Int> { List.filled_by(bottom - top, i => top + i) }

test "core that meets its markers has nothing to report" {
  expect report("{row_a}depth 1.1 at 100\n{row_b}depth 1.1").is_empty()
}

test "losses and gaps have their lengths" {
  expect report("{row_a}lost 0.25 at 50\n{row_b}depth 1.5\ndepth 2 at 100") == [
    "1.050-1.300 m  lost: 0.250 m, recorded on line 5",
    "1.350-1.500 m  gap: 0.150 m with no core, going by the markers",
    "1.600-2.000 m  gap: 0.400 m with no core, going by the markers",
  ]
}

test "an overlap names every claimant" {
  expect report("{row_a}{row_b}depth 1.09\nrow C 0 18 5 9 left\ndepth 1.095\nlost 0.005\nskip 0..5")
    == [
      "1.090-1.095 m  overlap: 0.005 m claimed by row A at 90..95 (shown) and row B at 0..5",
      "1.095-1.100 m  lost: 0.005 m, recorded on line 9",
      "1.095-1.100 m  overlap: 0.005 m claimed by row A at 95..100 and row B at 5..10"
        + " and the loss on line 9 (shown)",
      "1.095-1.190 m  overrun: the core before the marker on line 8 ends 0.095 m below it",
    ]
}

test "an overlap of one pixel is reported" {
  expect report("row A 0 0 101 9 right\ndepth 1\n{row_b}depth 1.01", 10_000)
    == ["1.010-1.010 m  overlap: under 1 mm claimed by row A at 100..101 (shown) and row B at 0..1"]
}

test "core that runs past the last marker is reported" {
  expect report("{row_a}depth 1.08 at 100")
    == ["1.080-1.100 m  overrun: the core before the marker on line 5 ends 0.020 m below it"]
}

test "a short overlap at a marker doesn't hide how far the core ran past it" {
  expect report("{row_a}depth 1.02 at 95") == [
    "1.020-1.025 m  overlap: 0.005 m claimed by row A at 20..25 (shown) and row A at 95..100",
    "1.020-1.095 m  overrun: the core before the marker on line 5 ends 0.075 m below it",
  ]
}

test "trays may be listed in any order" {
  expect report("{row_a}tray u\n{row_b}depth 0.9").is_empty()
}

test "a tray's span has its losses, and a marker above its rock" {
  expect clash_lines("{row_a}lost 0.1 at 100\ntray u\n{row_b}depth 1.15\ndepth 1.3")
    == ["1.150-1.200 m  clash: 0.050 m claimed by tray t and tray u"]
}

test "a tray that carries on from the last one starts where that one ended" {
  expect clash_lines("{row_a}depth 1.2 at 100\ntray u\n{row_b}").is_empty()
  expect clash_lines("{row_a}tray u\n{row_b}depth 0.5 at 50")
    == ["1.000-1.100 m  clash: 0.100 m claimed by tray t and tray u"]
}

test "an approved reversal changes a tray's span" {
  rows = "{row_a}depth 1.2 at 90\ntray u\n{row_b}depth 1.25\ndepth 1.3\n"
  expect clash_lines(rows).is_empty()
  expect clash_lines("{rows}approve A left")
    == ["1.250-1.290 m  clash: 0.040 m claimed by tray t and tray u"]
}

test "a tray with no rows, or with one marker and no core, claims nothing" {
  expect report("{row_a}tray u\ntray v\n{row_b}skip 0..100\ndepth 1.05").is_empty()
}

test "spans are compared in whole lines of pixels" {
  rows = "{row_a}depth 3 at 100\ntray u\n{row_b}"
  expect clash_lines("{rows}depth 2.995\ndepth 4", 100).is_empty()
  expect clash_lines("{rows}depth 2.994\ndepth 4", 100)
    == ["2.990-3.000 m  clash: 0.010 m claimed by tray t and tray u"]
}

test "clashes come after the other findings at their depth, in the log's order" {
  later = "tray b\n{row_b}depth 1.05\nlost 0.01\ntray a\nrow C 0 0 90 9 right\ndepth 1.05\ndepth 2"
  expect report("{row_a}depth 1.2 at 100\n{later}").filter(line => line.starts_with("1.050")) == [
    "1.050-1.060 m  lost: 0.010 m, recorded on line 9",
    "1.050-1.060 m  overlap: 0.010 m claimed by row A at 50..60 and the loss on line 9 (shown)",
    "1.050-1.160 m  clash: 0.110 m claimed by tray t and tray b",
    "1.050-1.200 m  clash: 0.150 m claimed by tray t and tray a",
    "1.050-1.160 m  clash: 0.110 m claimed by tray b and tray a",
  ]
}

test "depths are compared in whole lines of pixels" {
  expect report("{row_a}{row_b}depth 1.995", 100).is_empty()
  expect report("{row_a}{row_b}depth 1.994", 100)
    == ["1.990-2.000 m  overlap: 0.010 m claimed by row A at 99..100 (shown) and row B at 0..1"]
}

// Few depths, so that rows often run past markers and into each other.
type Near = Int where 0 <= it <= 30
type Short = Int where 1 <= it <= 12

test "the lines with a conflict are those that are claimed twice, or that ran past a marker" (
  rows: List<(Short, Near?)>,
) {
  var text = "row first 0 0 1 1 right\ndepth 0\n"
  var claimed: List<Int> = [0]
  var overrun = Set<Int>()
  var depth = 1
  for index, (length, marker) in rows.first_items(6) {
    text.add("row R{index} 0 {index + 1} {length} 1 right\n")
    if marker is some(marked) {
      text.add("depth {meters(marked)}\n")
      for line in marked..depth { overrun.add(line) }
      depth = marked
    }

    for line in depth..depth + length { claimed.push(line) }
    depth += length
  }

  strip = strip_of(text)
  for line in 0..110 {
    is_conflict = overrun.has(line) or claimed.count(other => other == line) > 1
    expect problems_in(strip, line, line + 1).is_empty() == not is_conflict
  }
}

// Each is on a row of its own, and only `rock` leaves that row any.
type Entry = rock(Short) | loss(Short) | marker(Near) | block | next_tray

test "a marker that goes back is an overrun after core, and out of order after a marker" (
  entries: List<Entry>,
) {
  var text = plain_log.of_rows("row first 0 0 1 1 right\ndepth 0\n"), claimed: List<Int> = [0]
  var depth = 1
  var is_tray_begun = true
  var marker_line: Int? = none
  var steps_back = List<(Int, Int, Text)>()
  for index, entry in entries.first_items(10) {
    row = "row R{index} 0 {index + 1}"
    text.add(match entry {
      :rock(length) => "{row} {length} 1 right\n"
      :loss(length) => "{row} 1 1 right\nlost {meters(length)} at 0..1\n"
      :marker(marked) => "{row} 1 1 right\ndepth {meters(marked)} at 0..1\n"
      :block => "{row} 1 1 right\nskip 0..1\n"
      :next_tray => "tray t{index}\n"
    })

    match entry {
      :rock(length) | :loss(length) => {
        claimed.append(lines_from(depth, depth + length))
        (depth, is_tray_begun, marker_line) = (depth + length, true, none)
      }
      :marker(marked) => {
        line = text.lines().size
        if is_tray_begun and marked < depth {
          by = meters(depth - marked)
          steps_back.push(
            (
              marked,
              depth,
              if marker_line is some(earlier) {
                "order: the marker on line {line} is {by} m above the one on line {earlier}"
              } else {
                "overrun: the core before the marker on line {line} ends {by} m below it"
              },
            )
          )
        }

        (depth, is_tray_begun, marker_line) = (marked, true, line)
      }
      :block => {}
      :next_tray => is_tray_begun = false
    }
  }

  // Either is left out if all of it is an overlap.
  expected = steps_back
    .filter(
      ((top, bottom, _)) => lines_from(top, bottom)
        .any(line => claimed.count(other => other == line) < 2)
    )
    .sorted_by(step => step.0)
    .map(((top, bottom, words)) => "{meters(top)}-{meters(bottom)} m  {words}")
  strip = Strip(core_log.parse(text))
  expect problems_in(strip, 0, 1000)
      .map(found => found.text(strip))
      .filter(line => line.contains("marker"))
    == expected
}

// A tray of one row, which may have a loss at its start and a marker at its end.
data DrawnTray { top: Near, loss: Short?, length: Short, end: Near? }

test "clashes are those of a plain model, for trays in any order" (drawn: List<DrawnTray>) {
  trays = drawn.first_items(5)
  if trays.is_empty() { return }
  var text = "", claimed = List<Int>(), spans = List<List<Int>>()
  for index, tray in trays {
    text.add("tray {index}\nrow R{index} 0 0 {tray.length} 1 right\n")
    text.add("depth {meters(tray.top)}\n")
    if tray.loss is some(loss) { text.add("lost {meters(loss)}\n") }
    if tray.end is some(end) { text.add("depth {meters(end)} at {tray.length}\n") }

    bottom = tray.top + (tray.loss else 0) + tray.length
    claimed.append(lines_from(tray.top, bottom))
    last_marker = tray.end else tray.top
    spans.push(lines_from(min(tray.top, last_marker), max(bottom, last_marker)))
  }

  var expected = List<(Int, Text)>()
  for first in 0..trays.size {
    for second in first + 1..trays.size {
      both = spans[first].filter(line => spans[second].has(line))
      if both.all(line => claimed.count(other => other == line) > 1) { continue }
      range = "{meters(both[0])}-{meters(both[0] + both.size)} m"
      detail = "{meters(both.size)} m claimed by tray {first} and tray {second}"
      expected.push((both[0], "{range}  clash: {detail}"))
    }
  }

  strip = Strip(core_log.parse(plain_log.of_trays(text)))
  expect of_depths(strip).filter(found => found.kind is :clash).map(found => found.text(strip))
    == expected.sorted_by(clash => clash.0).map(clash => clash.1)
}
