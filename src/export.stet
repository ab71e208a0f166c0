// Saves a sheet as a picture file. It's drawn in bands on all cores, so a hole of any depth takes
// the same memory.
import cores
import io
import ./adler { Sums }
import ./canvas { Margins }
import ./crew
import ./depths { Line, Resolution }
import ./drafts
import ./hole { BadInput, Hole }
import ./netpbm
import ./png
import ./sheet { Sheet }

const min_part_lines = 256
const bands_at_once = 16

pub type Format = png | ppm

pub fn format_of(file_name: Str) -> Format? {
  Format.from_name((try file_name.cut_last('.').1).lower_ascii())
}

// Only tests need smaller bands.
pub fn save(hole: Hole, sheet: Sheet, format: Format, out: Path, band_bytes: Int = 2 << 20) {
  if format is :png and sheet.height() > png.max_height {
    fail BadInput { message: "the range is too long for a PNG, so export it in parts" }
  }

  layout = Layout(sheet, format, hole.strip.log.resolution, band_bytes)
  if not drafts.save(out, layout.end_offset(), file => write_in_place(hole, layout, file)) {
    io.save_with(out, add => write_in_order(hole, layout, add))
  }
}

// A file has a start, then bands of `band_lines` lines, of which the last may be short, and an end.
type Layout { sheet: Sheet, format: Format, start: List<u8>, band_lines: Int }

fn Layout.new(sheet: Sheet, format: Format, resolution: Resolution, band_bytes: Int) -> Layout {
  start = match format {
    :png => png.start(u32(sheet.width), u32(sheet.height()), resolution)
    :ppm => netpbm.header_text(sheet.width, sheet.height()).into_bytes()
  }

  Layout { sheet, format, start, band_lines: max(band_bytes / (3 * sheet.width), 8) }
}

// Half a band stays in a core's cache. But each part takes a read for every pixel across a row that
// lies on its side, so the short bands of a wide strip are drawn whole.
fn Layout.part_lines(self) -> Int {
  if @band_lines < 2 * min_part_lines { @band_lines } else { @band_lines.ceil_div(2) }
}

fn Layout.band_count(self) -> Int { @sheet.height().ceil_div(@band_lines) }

fn Layout.band(self, index: Int) -> Band {
  top = @sheet.top + index * @band_lines
  Band { top, bottom: min(top + @band_lines, @sheet.bottom) }
}

fn Layout.band_size(self, index: Int) -> Size {
  lines = @band(index).height()
  match @format {
    :png => png.Band(@sheet.width, lines).size()
    :ppm => 3 * @sheet.width * lines
  }
}

fn Layout.band_offset(self, index: Int) -> Size { @start.size + index * @band_size(0) }

fn Layout.end_offset(self) -> Size {
  last = @band_count() - 1
  @band_offset(last) + @band_size(last)
}

fn Layout.end(self, sums: Sums) -> List<u8> {
  if @format is :png { png.end(sums) } else { [] }
}

data Band { top: Line, bottom: Line }

fn Band.height(self) -> Int { @bottom - @top }

// Each core writes what it draws to its place in the file, while that's still in its cache.
fn write_in_place(hole: Hole, layout: Layout, file: io.File) {
  file.write_at(0, layout.start)
  sums = crew.write_bands(file, layout.band_count(), index => {
    var at = layout.band_offset(index)
    encode(hole, layout, layout.band(index), bytes => {
      file.write_at(at, bytes)
      at += bytes.size
    })
  })

  file.write_at(layout.end_offset(), layout.end(sums))
}

// For an output that is a link, which only `io.save_with` can follow.
fn write_in_order(hole: Hole, layout: Layout, add: fn([u8]) fails io.Error) {
  add(layout.start)
  var all_sums = Sums {}
  for first in 0..layout.band_count() by bands_at_once {
    bands =
      List.filled_by(min(layout.band_count() - first, bands_at_once), i => layout.band(first + i))
    for (bytes, sums) in cores.map(bands, band => encoded(hole, layout, band)) {
      add(bytes)
      all_sums = all_sums.join(sums)
    }
  }

  add(layout.end(all_sums))
}

fn encoded(hole: Hole, layout: Layout, band: Band) -> (List<u8>, Sums) {
  var out = List<u8>()
  sums = encode(hole, layout, band, bytes => out.extend(bytes))
  (out, sums)
}

// Passes a band's bytes to `put`, a part at a time. Returns their share of a PNG's checksum.
fn encode<E>(hole: Hole, layout: Layout, band: Band, put: fn([u8]) fails E) -> Sums {
  var encoder = png.Band(layout.sheet.width, band.height())
  part_lines = layout.part_lines()
  for top in band.top..band.bottom by part_lines {
    lines = min(part_lines, band.bottom - top)
    margins = if layout.format is :png { encoder.margins(lines) } else { Margins {} }
    var canvas = layout.sheet.draw(
      hole.strip,
      top,
      top + lines,
      (tray, rect) => hole.crop(tray, [rect]),
      margins,
    )
    if layout.format is :png { encoder.encode(lines, edit canvas.bytes) }
    put(canvas.bytes)
  }

  encoder.sums
}

expect format_of("a.b.PNG") == :png and format_of("png") is none
