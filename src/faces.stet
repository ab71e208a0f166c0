// What the end of a row looks like, and how unlike two ends are.
import ./geometry { Cut }
import ./turning

const band_count = 16

// The mean color of each band across the core, from left to right as the strip shows it.
pub data Face { bands: [[F64; 3]; band_count] = [[0.0; 3]; band_count] }

// `crop` has the pixels of the cut's rectangle.
pub fn Face.of(crop: [u8], cut: Cut) -> Face {
  breadth = cut.breadth()
  var turned = List.filled(crop.size, u8(0))
  turning.turn(crop, cut, edit turned, 3 * breadth)

  var face = Face {}
  for band in 0..band_count {
    left = band * breadth / band_count
    right = max((band + 1) * breadth / band_count, left + 1)  // Bands share a narrow row's pixels.
    var totals = [0; 3]
    for line in turned.chunks(3 * breadth) {
      for x in left..right {
        for channel in 0..3 { totals[channel] += line[3 * x + channel] }
      }
    }

    count = F64((right - left) * cut.length())
    for channel in 0..3 { face.bands[band][channel] = F64(totals[channel]) / count }
  }

  face.remove_tilt()
  face
}

// A lamp at one side of the tray brightens one side of every row. Where rows run back and forth,
// that would make every other row look reversed, so an even slope across the core is ignored.
fn Face.remove_tilt(edit self) {
  for channel in 0..3 {
    var moment = 0.0, spread = 0.0
    for band in 0..band_count {
      moment += from_middle(band) * @bands[band][channel]
      spread += from_middle(band) * from_middle(band)
    }

    for band in 0..band_count { @bands[band][channel] -= from_middle(band) * moment / spread }
  }
}

fn from_middle(band: Int) -> F64 { F64(band) - F64(band_count - 1) / 2.0 }

// Returns the same end, with its row turned end for end.
pub fn Face.reversed(self) -> Face {
  var face = copy self
  face.bands.reverse()
  face
}

// Returns the mean difference, in levels of one color out of 255.
pub fn mismatch(a: Face, b: Face) -> F64 {
  var total = 0.0
  for band in 0..band_count {
    for channel in 0..3 {
      total += (a.bands[band][channel] - b.bands[band][channel]).abs()
    }
  }

  total / F64(3 * band_count)
}
