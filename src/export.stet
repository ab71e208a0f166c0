// Saves a sheet as a picture file. It's drawn in bands on all cores, so a hole of any depth takes
// the same memory.
import cores
import io
import ./canvas { Canvas }
import ./depths { Line }
import ./hole { Hole }
import ./netpbm
import ./sheet { Sheet }

const band_bytes = 2 << 20
const bands_at_once = 16

pub fn save(hole: Hole, sheet: Sheet, out: Path) {
  band_lines = max(band_bytes / (3 * sheet.width), 8)
  io.save_with(out, add => {
    add(netpbm.header_text(sheet.width, sheet.height()))
    for first in sheet.top..sheet.bottom by band_lines * bands_at_once {
      bands = bands_from(first, sheet.bottom, band_lines)
      for bytes in cores.map(bands, band => draw(hole, sheet, band).bytes) { add(bytes) }
    }
  })
}

data Band { top: Line, bottom: Line }

// Returns the next bands to draw together.
fn bands_from(first: Line, end: Line, band_lines: Int) -> List<Band> {
  List.filled_by(min((end - first).ceil_div(band_lines), bands_at_once), index => {
    top = first + index * band_lines
    Band { top, bottom: min(top + band_lines, end) }
  })
}

fn draw(hole: Hole, sheet: Sheet, band: Band) -> Canvas {
  sheet.draw(hole.strip, band.top, band.bottom, (tray, rect) => hole.crop(tray, rect))
}

expect bands_from(5, 21, 8) == [Band { top: 5, bottom: 13 }, Band { top: 13, bottom: 21 }]
expect bands_from(5, 6, 8) == [Band { top: 5, bottom: 6 }]
expect bands_from(0, 1000, 8).last() == Band { top: 120, bottom: 128 }
