// Saves a plate as a picture file. It's drawn in bands on all cores, so a hole of any depth takes
// the same memory.
part proofs/export

import cores
import io
import tasks
import ./adler { Sums }
import ./canvas { Canvas, Padding }
import ./crew
import ./depths { Line, Resolution }
import ./drafts
import ./hole { BadInput, Hole }
import ./keeping
import ./netpbm
import ./plate { Plate }
import ./png

const min_part_lines = 256
const max_band_growth = 8
const bands_at_once = 16

pub type Format = png | ppm

pub fn format_of(file_name: Str) -> Format? {
  Format.from_name((try file_name.cut_last('.').1).lower_ascii())
}

// Only tests need smaller bands.
pub fn save(hole: Hole, plate: Plate, format: Format, out: Path, band_bytes: Int = 2 << 20) {
  claim before drafts.save(path, _, _) { path == out }
  claim before io.save_with(path, _, _) { path == out }

  // Through a link too, nothing is written until the room for all of it has been checked.
  claim before write_in_order(_, written, _, _) {
    any drafts.check_room_at(path, size) returned _ { path == out and size == written.file_size() }
  }

  refuse_too_tall(plate, format)
  layout = Layout(plate, format, hole.strip.log.resolution, band_bytes)
  drafts.save(
    out,
    layout.file_size(),
    in_place: file => write_in_place(hole, layout, file),
    in_order: add => write_in_order(hole, layout, out, add),
    // A picture may have been put there during the export.
    last_look: () => keeping.refuse_picture(hole.folder, out),
  )
}

// A PPM has no limit of its own, but its usual readers take no more lines than a PNG can have.
fn refuse_too_tall(plate: Plate, format: Format) {
  if plate.height > png.max_height {
    name = format.name.upper_ascii()
    fail BadInput { message: "the range is too long for a {name}, so export it in parts" }
  }
}

// A file has a start, then bands of `band_lines` lines, of which the last may be short, and an end.
type Layout { plate: Plate, format: Format, start: List<u8>, band_lines: Size } where band_lines > 0

// Returns where the bytes for a line start in the file, or for the plate's bottom, where they all
// end. In a PNG, each band is a chunk, with 8 bytes before its lines and 4 after.
spec fn Layout.offset_of(self, line: Int) -> Int {
  opaque
  if @format is :ppm { return @start.size + line * 3 * @plate.width }
  begun = (line + @band_lines - 1) / @band_lines
  ended = if line == @plate.height { begun } else { line / @band_lines }
  @start.size + line * (png.line_padding(@plate.width) + 3 * @plate.width) + 8 * begun + 4 * ended
}

// So parts that have different lines are never written over each other.
pub proof fn later_lines_are_later_in_the_file(layout: Layout, above: Line, below: Line) {
  claim if above < below <= layout.plate.height {
    layout.offset_of(above) < layout.offset_of(below)
  }
}

// The bands have each of the plate's lines once.
pub proof fn each_line_has_one_band(layout: Layout, line: Line, index: Size) {
  claim if line < layout.plate.height {
    (index < layout.band_count() and layout.band(index).top <= line < layout.band(index).bottom)
      == (index == line / layout.band_lines)
  }
}

fn Layout.new(plate: Plate, format: Format, resolution: Resolution, band_bytes: Int) -> Layout {
  pixels_per_meter = (resolution + plate.shrink / 2) / plate.shrink
  start = match format {
    :png => png.start(u32(plate.width), u32(plate.height), u32(pixels_per_meter))
    :ppm => netpbm.header_text(plate.width, plate.height).into_bytes()
  }

  Layout { plate, format, start, band_lines: band_lines_for(plate, band_bytes) }
}

// Short bands take many small reads, so a plate that's wide for its columns gets larger ones.
fn band_lines_for(plate: Plate, band_bytes: Int) -> Int {
  line_bytes = 3 * plate.width
  most_bytes = band_bytes * min(plate.columns.size, max_band_growth)
  max(max(band_bytes / line_bytes, 8), min(most_bytes / line_bytes, min_part_lines))
}

// Half a band stays in a core's cache. But each part takes a read for every pixel across a row that
// lies on its side, so the short bands of a wide strip are drawn whole.
fn Layout.part_lines(self) -> Int {
  if @band_lines < 2 * min_part_lines { @band_lines } else { @band_lines.ceil_div(2) }
}

fn Layout.band_count(self) -> Int { @plate.height.ceil_div(@band_lines) }

fn Layout.band(self, index: Int) -> Band {
  top = index * @band_lines
  Band { top, bottom: min(top + @band_lines, @plate.height) }
}

fn Layout.band_size(self, index: Int) -> Size {
  lines = @band(index).height()
  match @format {
    :png => png.BandEncoder(@plate.width, lines).size()
    :ppm => 3 * @plate.width * lines
  }
}

fn Layout.band_offset(self, index: Size) -> Size {
  claim if index < @band_count() { result == @offset_of(index * @band_lines) }

  @start.size + index * @band_size(0)
}

fn Layout.end_offset(self) -> Size {
  claim result == @offset_of(@plate.height)

  last = @band_count() - 1
  proof offset_in_band(self, last, @plate.height - last * @band_lines)
  @band_offset(last) + @band_size(last)
}

fn Layout.end(self, sums: Sums) -> List<u8> {
  if @format is :png { png.end(sums) } else { [] }
}

fn Layout.file_size(self) -> Size { @end_offset() + @end(Sums {}).size }

data Band { top: Line, bottom: Line }

fn Band.height(self) -> Int { @bottom - @top }

// Each core writes what it draws to its place in the file, while that's still in its cache.
fn write_in_place(hole: Hole, layout: Layout, file: io.File) {
  file.write_at(0, layout.start)
  sums = crew.write_bands(file, layout.band_count(), index => {
    encode(hole, layout, index, (at, bytes) => file.write_at(at, bytes))
  })

  file.write_at(layout.end_offset(), layout.end(sums))
}

// For an output that can't be written in place, such as a link.
fn write_in_order(hole: Hole, layout: Layout, out: Path, add: fn([u8]) fails io.Error) {
  add(layout.start)
  var all_sums = Sums {}
  for first in 0..layout.band_count() by bands_at_once {
    if not tasks.yield_now() { fail io.error(out, :canceled) }

    bands = List.filled_by(min(layout.band_count() - first, bands_at_once), i => first + i)
    for (bytes, sums) in cores.map(bands, index => encoded(hole, layout, index)) {
      add(bytes)
      all_sums = all_sums.join(sums)
    }
  }

  add(layout.end(all_sums))
}

fn encoded(hole: Hole, layout: Layout, index: Size) -> (List<u8>, Sums) {
  var out = List<u8>()
  sums = encode(hole, layout, index, (_, bytes) => out.extend(bytes))
  (out, sums)
}

// Passes a band's bytes to `put`, a part at a time and in order, each with its offset in the file.
// Returns their share of a PNG's checksum.
fn encode<E>(hole: Hole, layout: Layout, index: Size, put: fn(Size, [u8]) fails E) -> Sums {
  require index < layout.band_count()

  // Each part has lines of this band, and fills just their place in the file.
  claim before put_part(at, part, _) {
    layout.band(index).top <= part.top
      and part.bottom <= layout.band(index).bottom
      and at == layout.offset_of(part.top)
      and at + part.bytes.size == layout.offset_of(part.bottom)
  }

  // A PPM's part is nothing but the strip's pixels and the ruler's.
  claim before put_part(_, part, _) {
    if layout.format is :ppm {
      part.padding == Padding {}
        and part.width == layout.plate.width
        and layout.plate.is_drawn_on(part, hole.strip)
    }
  }

  claim if succeeds {
    every line in layout.band(index).top..layout.band(index).bottom {
      any put_part(_, part, _) returned _ { part.top <= line < part.bottom }
    }
  }

  band = layout.band(index)
  var encoder = png.BandEncoder(layout.plate.width, band.height()), at = layout.band_offset(index)
  part_lines = layout.part_lines()
  for top in band.top..band.bottom by part_lines {
    invariant at == layout.offset_of(min(top, band.bottom))
    invariant if layout.format is :png { encoder.lines_done == min(top, band.bottom) - band.top }
    invariant every line in band.top..min(top, band.bottom) {
      any put_part(_, part, _) returned _ { part.top <= line < part.bottom }
    }

    lines = min(part_lines, band.bottom - top)
    padding = if layout.format is :png { encoder.padding(lines) } else { Padding {} }
    var canvas = layout.plate.draw(
      hole.strip,
      top,
      top + lines,
      (tray, rect) => hole.crop(tray, [rect]),
      padding,
    )
    if layout.format is :png { encoder.encode(lines, edit canvas.bytes[..]) }
    proof offset_in_band(layout, index, top - band.top)
    proof offset_in_band(layout, index, top + lines - band.top)
    put_part(at, canvas, put)
    at += canvas.bytes.size
  }

  encoder.sums
}

// A claim can name this function's calls, but not those of `put`.
fn put_part<E>(at: Size, part: Canvas, put: fn(Size, [u8]) fails E) { put(at, part.bytes) }

expect format_of("a.b.PNG") == :png and format_of("png") is none
