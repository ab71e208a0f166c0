import ./core_log
import ./plain_log { meters, strip_of }

// A tray of rows that are 50 long and 8 wide, with rock that gets 40 levels lighter in each row.
// The rows in `backward` are laid from right to left.
fn tray(rect: Rect, backward: [Int]) -> List<u8> {
  var bytes = List<u8>()
  for y in rect.top..rect.bottom {
    for x in rect.left..rect.right {
      along = if backward.has(y / 8) { 49 - x } else { x }
      bytes.grow_by(3, u8((y / 8 * 50 + along) * 4 / 5))
    }
  }

  bytes
}

// The log says that all five rows run to the right. Returns the suspects, and the uncompared count.
fn flagged(backward: [Int], after_row_2: Str = "") -> (List<Int>, Int) {
  var text = "tray t\n"
  for row in 0..5 {
    text.add("row R{row} 0 {8 * row} 50 8 right\n")
    if row == 0 { text.add("depth 1\n") }
    if row == 2 { text.add("{after_row_2}\n") }
  }

  verdict_on(text, backward)
}

fn verdict_on(trays: Str, backward: [Int]) -> (List<Int>, Int) {
  seen = ends_of(Strip(core_log.parse(plain_log.of_trays(trays))))
    .map(ends => ends.look(rects => rects.flat_map(rect => tray(rect, backward))))
  verdict = judge(seen, 1000)
  (verdict.suspects.map(ends => ends.row), verdict.uncompared)
}

test "just the rows that were laid backward are flagged, in every combination" {
  chosen = each(0..32)
  backward = [0, 1, 2, 3, 4].filter(row => ((chosen >> row) & 1) == 1)
  expect flagged(backward) == (backward, 0)
}

// A tray with some of those rows, from the given millimeter down.
fn tray_text(name: Str, first: Int, end: Int, top: Int) -> Text {
  var text = "tray {name}\n"
  for row in first..end {
    text.add("row {name}{row} 0 {8 * row} 50 8 right\n")
    if row == first { text.add("depth {meters(top)}\n") }
  }

  text
}

type Five = [Bool; 5]

// This is small enough that neither tray's last end meets the other's first.
type Offset = Int where -229 <= it <= 229

test "trays at the same depths are each judged as they would be alone" (
  laid: Five,
  offset: Offset,
) {
  backward = [0, 1, 2, 3, 4].filter(row => laid[row])
  trays = tray_text("a", 0, 5, 300) + tray_text("b", 0, 5, 300 + each(offset, 0, 50, -70))
  (suspects, uncompared) = verdict_on(trays, backward)
  expect (suspects.sorted(), uncompared) == (backward + backward.map(row => row + 5), 0)
}

test "rows meet by depth in any order, even with a stray row between their tops" (
  laid: Five,
  places: [u8; 6],
) {
  backward = [0, 1, 2, 3, 4].filter(row => laid[row])
  (listed, stray_top) = ([0, 1, 2, 3, 4, 5].sorted_by(row => places[row]), each(325, 425, 700))
  trays = listed.map(
    row => tray_text("t{row}", row, row + 1, if row == 5 { stray_top } else { 300 + 50 * row })
  )
  (suspects, uncompared) = verdict_on(trays.join(""), backward)
  expect (suspects.map(index => listed[index]), uncompared) == (backward, 1)
}

test "a row is judged by its outer ends, whatever is inside it" {
  expect flagged([2], "lost 0.5 at 20..22") == ([2], 0)
}

test "ends aren't compared across missing core" {
  expect flagged([2], "lost 0.021\nlost 0.021 at 50") == ([], 1)
  expect flagged([2], "lost 0.020\nlost 0.021 at 50") == ([2], 0)
}

test "featureless rock is never flagged" {
  strip = strip_of("row A 0 0 1 1 up\ndepth 0\nrow B 1 0 1 1 up", resolution: 10)
  seen = ends_of(strip).map(ends => ends.look(_ => List.filled(6, u8(9))))
  expect judge(seen, 10) == Verdict { suspects: [], uncompared: 0 }
}

test "the search finds the least cost of all the ways" (rows: List<([u8; 4], u8)>) {
  few = rows.first_items(6)
  joints: List<Joint> = few.map(((c, _)) => [[F64(c[0]), F64(c[1])], [F64(c[2]), F64(c[3])]])
  penalties = few.map(((_, penalty)) => F64(penalty))
  found = total_cost(joints, penalties, best_reversals(joints, penalties))
  for way in 0..1 << few.size {
    expect found
      <= total_cost(joints, penalties, List.filled_by(few.size, i => ((way >> i) & 1) == 1))
  }
}

fn total_cost(joints: [Joint], penalties: [F64], reversals: [Bool]) -> F64 {
  var total = 0.0
  for i, is_reversed in reversals {
    total += joints[i][Int(i > 0 and reversals[i - 1])][Int(is_reversed)]
    if is_reversed { total += penalties[i] }
  }

  total
}
