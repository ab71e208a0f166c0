// What the end of a row looks like, and how unlike two ends are.
import ./geometry { Cut, Rect }

const band_count = 16

// The mean color of each band across the core, from left to right as the strip shows it.
pub data Face { bands: [[F64; 3]; band_count] = [[0.0; 3]; band_count] }

// `crop` has the pixels of the cut's rectangle.
pub fn Face.of(crop: [u8], cut: Cut) -> Face {
  breadth = cut.breadth()
  var face = Face {}
  for band in 0..band_count {
    left = band * breadth / band_count
    right = max((band + 1) * breadth / band_count, left + 1)  // Bands share a narrow row's pixels.
    totals = color_totals(crop, cut.rect, cut.strand(left, right).rect)
    count = F64((right - left) * cut.length())
    for channel in 0..3 { face.bands[band][channel] = F64(totals[channel]) / count }
  }

  face.remove_tilt()
  face
}

// Adds up the red, the green and the blue of `part`. `crop` has the pixels of `whole`.
fn color_totals(crop: [u8], whole: Rect, part: Rect) -> [Int; 3] {
  (lines, size) = if part.width() == whole.width() {
    (1, 3 * part.width() * part.height())  // Its lines follow each other with no break.
  } else {
    (part.height(), 3 * part.width())
  }

  start = 3 * ((part.top - whole.top) * whole.width() + part.left - whole.left)
  var totals = [0; 3]
  for line in 0..lines {
    add_colors(edit totals, crop[start + line * 3 * whole.width()..][..size])
  }

  totals
}

// Sixteen pixels fill a whole number of vectors, so each lane always has the same color.
simd fn add_colors(edit totals: [Int; 3], pixels: [u8]) {
  for block in pixels.chunks(48 * 256) {  // as many as a 16-bit lane can add up
    var lanes = [u16(0); 48], at: Size = 0
    while at + 48 <= block.size {
      for k in 0..48 { lanes[k] = lanes[k] +% u16(block[at + k]) }
      at += 48
    }

    for k in 0..48 { totals[k % 3] += lanes[k] }
    for pixel in block[at..].chunks(3) {
      for channel in 0..3 { totals[channel] += pixel[channel] }
    }
  }
}

// A lamp at one side of the tray brightens one side of every row. Where rows run back and forth,
// that would make every other row look reversed, so an even slope across the core is ignored.
fn Face.remove_tilt(edit self) {
  for channel in 0..3 {
    var moment = 0.0, spread = 0.0
    for band in 0..band_count {
      moment += from_middle(band) * @bands[band][channel]
      spread += from_middle(band) * from_middle(band)
    }

    for band in 0..band_count { @bands[band][channel] -= from_middle(band) * moment / spread }
  }
}

fn from_middle(band: Int) -> F64 { F64(band) - F64(band_count - 1) / 2.0 }

// Returns the same end, with its row turned end for end.
pub fn Face.reversed(self) -> Face {
  var face = copy self
  face.bands.reverse()
  face
}

// Returns the mean difference, in levels of one color out of 255.
pub fn mismatch(a: Face, b: Face) -> F64 {
  var total = 0.0
  for band in 0..band_count {
    for channel in 0..3 {
      total += (a.bands[band][channel] - b.bands[band][channel]).abs()
    }
  }

  total / F64(3 * band_count)
}
