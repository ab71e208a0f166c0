// Saves a sheet as a picture file. It's drawn in bands on all cores, so a hole of any depth takes
// the same memory.
import cores
import io
import ./adler { Sums }
import ./canvas { Canvas, Margins }
import ./depths { Line }
import ./hole { BadInput, Hole }
import ./netpbm
import ./png
import ./sheet { Sheet }

const band_bytes = 2 << 20
const bands_at_once = 16

pub type Format = png | ppm

pub fn format_of(file_name: Str) -> Format? {
  Format.from_name((try file_name.cut_last('.').1).lower_ascii())
}

pub fn save(hole: Hole, sheet: Sheet, format: Format, out: Path) {
  if format is :png and sheet.height() > png.max_height {
    fail BadInput { message: "the range is too long for a PNG, so export it in parts" }
  }

  band_lines = max(band_bytes / (3 * sheet.width), 8)
  io.save_with(out, add => {
    match format {
      :png => add(png.start(u32(sheet.width), u32(sheet.height()), hole.strip.log.resolution))
      :ppm => add(netpbm.header_text(sheet.width, sheet.height()))
    }

    var all_sums = Sums {}
    for first in sheet.top..sheet.bottom by band_lines * bands_at_once {
      bands = bands_from(first, sheet.bottom, band_lines)
      for (bytes, sums) in cores.map(bands, band => encode(hole, sheet, band, format)) {
        add(bytes)
        all_sums = all_sums.join(sums)
      }
    }

    if format is :png { add(png.end(all_sums)) }
  })
}

fn encode(hole: Hole, sheet: Sheet, band: Band, format: Format) -> (List<u8>, Sums) {
  if format is :ppm { return (draw(hole, sheet, band, Margins {}).bytes, Sums {}) }

  lines = band.bottom - band.top
  var encoder = png.Band(sheet.width, lines)
  var canvas = draw(hole, sheet, band, encoder.margins(lines))
  encoder.encode(lines, edit canvas.bytes)
  (canvas.bytes, encoder.sums)
}

data Band { top: Line, bottom: Line }

// Returns the next bands to draw together.
fn bands_from(first: Line, end: Line, band_lines: Int) -> List<Band> {
  List.filled_by(min((end - first).ceil_div(band_lines), bands_at_once), index => {
    top = first + index * band_lines
    Band { top, bottom: min(top + band_lines, end) }
  })
}

fn draw(hole: Hole, sheet: Sheet, band: Band, margins: Margins) -> Canvas {
  sheet.draw(hole.strip, band.top, band.bottom, (tray, rect) => hole.crop(tray, [rect]), margins)
}

expect bands_from(5, 21, 8) == [Band { top: 5, bottom: 13 }, Band { top: 13, bottom: 21 }]
expect bands_from(5, 6, 8) == [Band { top: 5, bottom: 6 }]
expect bands_from(0, 1000, 8).last() == Band { top: 120, bottom: 128 }
expect format_of("a.b.PNG") == :png and format_of("png") is none
