import random
import ./geometry { Direction }
import ./turning

// The face of two lines of gray pixels.
fn face(levels: [Int], direction: Direction = :down) -> Face {
  crop = levels.flat_map(level => List.filled(3, u8(level))).repeat(2)
  Face.of(crop, Cut { rect: Rect { left: 0, top: 0, right: levels.size, bottom: 2 }, direction })
}

test "even colors differ by their levels, whatever the rows' widths" {
  expect mismatch(face(List.filled(each(1, 5, 16, 37), 100)), face([110, 110])) == 10.0
}

test "light from one side is ignored" {
  lit = List.filled_by(32, x => 69 + 2 * x)
  expect mismatch(face(lit), face([100])) < 0.001
}

test "a vein tells the two sides of a row apart" {
  veined = List.filled_by(32, x => if 8 <= x < 12 { 200 } else { 100 })
  expect mismatch(face(veined), face(veined, :up)) > 10.0
  expect mismatch(face(veined).reversed(), face(veined, :up)) < 0.001
}

// The plain version turns the crop to run downward, and adds it up a pixel at a time.
fn plain_face(crop: [u8], cut: Cut) -> Face {
  breadth = cut.breadth()
  var turned = List.filled(crop.size, u8(0))
  turning.turn(crop, cut, edit turned, 3 * breadth)

  var face = Face {}
  for band in 0..band_count {
    left = band * breadth / band_count
    right = max((band + 1) * breadth / band_count, left + 1)  // Bands share a narrow row's pixels.
    var totals = [0; 3]
    for line in turned.chunks(3 * breadth) {
      for x in left..right {
        for channel in 0..3 { totals[channel] += line[3 * x + channel] }
      }
    }

    count = F64((right - left) * cut.length())
    for channel in 0..3 { face.bands[band][channel] = F64(totals[channel]) / count }
  }

  face.remove_tilt()
  face
}

type Side = Int where 1 <= it <= 70

test "any face is the plain version's" (width: Side, height: Side, direction: Direction) {
  var rng = random.new(7)
  crop = List.filled_by(3 * width * height, _ => u8(rng.below(256)))
  cut = Cut { rect: Rect { left: 5, top: 9, right: 5 + width, bottom: 9 + height }, direction }
  expect Face.of(crop, cut) == plain_face(crop, cut)
}

test "the largest totals don't wrap" {
  var totals = [0; 3]
  add_colors(edit totals, List.filled(3 * 10_001, u8(255)))
  expect totals == [255 * 10_001; 3]
}
