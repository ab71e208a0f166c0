import ./geometry { Direction, Rect }

// The face of two lines of gray pixels.
fn face(levels: [Int], direction: Direction = :down) -> Face {
  crop = levels.flat_map(level => List.filled(3, u8(level))).repeat(2)
  Face.of(crop, Cut { rect: Rect { left: 0, top: 0, right: levels.size, bottom: 2 }, direction })
}

test "even colors differ by their levels, whatever the rows' widths" {
  expect mismatch(face(List.filled(each(1, 5, 16, 37), 100)), face([110, 110])) == 10.0
}

test "light from one side is ignored" {
  lit = List.filled_by(32, x => 69 + 2 * x)
  expect mismatch(face(lit), face([100])) < 0.001
}

test "a vein tells the two sides of a row apart" {
  veined = List.filled_by(32, x => if 8 <= x < 12 { 200 } else { 100 })
  expect mismatch(face(veined), face(veined, :up)) > 10.0
  expect mismatch(face(veined).reversed(), face(veined, :up)) < 0.001
}
