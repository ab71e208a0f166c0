// The picture of a range of depths: the strip, with its ruler on the right.
import ./canvas { Canvas, Color, Margins, Width, color_in }
import ./depths { Line }
import ./geometry { Cut, Pixels, Point, Rect }
import ./ruler { Ruler }
import ./strip { Origin, Section, Strip }

// Neither looks like rock: a recorded loss is blue, and any other gap is gray.
const lost_paper: Color = [219, 234, 254]
const lost_ink: Color = [37, 99, 235]
const gap_paper: Color = [243, 244, 246]
const gap_ink: Color = [156, 163, 175]

const crop_bytes = 64 * 1024

pub data Sheet { top: Line, bottom: Line, width: Width, ruler: Ruler } where top < bottom

pub fn Sheet.new(strip: Strip, top: Line, bottom: Line) -> Sheet {
  require top < bottom

  ruler = Ruler(strip.width, top, bottom, strip.log.resolution)
  Sheet { top, bottom, width: strip.width + ruler.width(), ruler }
}

pub fn Sheet.height(self) -> Int { @bottom - @top }

// A crop of the tray gave this color for the point.
pub spec fn was_read(tray: Int, point: Point, color: Color) -> Bool {
  any read_crop(from, rect, _) returned pixels {
    from == tray and rect.has(point) and color == color_in(pixels, rect, point)
  }
}

// Each pixel of the strip on these lines is what `trace` says that it is.
pub spec fn shows(canvas: Canvas, strip: Strip, top: Int, bottom: Int) -> Bool {
  every line in top..bottom {
    every x in 0..strip.width {
      is_color_of(canvas.pixel(x, line), strip.plain_origin(x, line), strip)
    }
  }
}

pub spec fn is_color_of(color: Color, origin: Origin, strip: Strip) -> Bool {
  match origin {
    :rock(row, point) =>
      0 <= row < strip.log.rows.size and was_read(strip.log.rows[row].tray, point, color)
    :lost(_) => color == lost_paper or color == lost_ink
    :gap => color == gap_paper or color == gap_ink
    :blank => color == [255, 255, 255]
  }
}

spec fn is_white(canvas: Canvas, width: Int, top: Int, bottom: Int) -> Bool {
  every line in top..bottom {
    every x in 0..width { canvas.pixel(x, line) == [255, 255, 255] }
  }
}

// Draws the lines from `top` up to `bottom`. `crop` returns the pixels of part of a tray.
pub fn Sheet.draw<E>(
  self,
  strip: Strip,
  top: Line,
  bottom: Line,
  crop: fn(Int, Rect) -> List<u8> fails E,
  margins: Margins = Margins {},
) -> Canvas {
  require @top <= top < bottom <= @bottom, strip.width == @ruler.left <= @width
  claim if succeeds {
    result.top == top and result.bottom == bottom and result.width == @width
  }

  claim if succeeds {
    result.margins == margins
      and result.bytes.size
        == margins.start + (bottom - top) * (margins.line + 3 * @width) + margins.end
  }

  claim if succeeds { shows(result, strip, top, bottom) }

  var canvas = Canvas.white(top, bottom, @width, margins)
  sections = strip.sections(top, bottom)

  // The lines above `done` are finished, and the rest are still white.
  spec var done = if sections.is_empty() { bottom } else { sections[0].top }
  for at, section in sections {
    invariant if sections.size > 0 {
      done == if at == 0 { sections[0].top } else { sections[at - 1].bottom }
    }

    invariant if sections.size == 0 { done == bottom }
    invariant shows(canvas, strip, top, done), is_white(canvas, strip.width, done, bottom)

    draw_section(edit canvas, strip, section, crop)
    if section.is_overlap {
      @ruler.flag_overlap(edit canvas, section.top, section.bottom)
    }

    spec done = section.bottom
  }

  prove every line in done..bottom {
    every x in 0..strip.width { strip.plain_origin(x, line) is :blank }
  }

  @ruler.draw(edit canvas)
  canvas
}

fn draw_section<E>(
  edit canvas: Canvas,
  strip: Strip,
  section: Section,
  crop: fn(Int, Rect) -> List<u8> fails E,
) {
  proved require strip.has_section(section),
    canvas.top <= section.top,
    section.bottom <= canvas.bottom
  proved require strip.width <= canvas.width,
    is_white(canvas, strip.width, section.top, section.bottom)
  claim canvas.differs_within(old canvas, 0, strip.width, section.top, section.bottom)
  claim if succeeds { shows(canvas, strip, section.top, section.bottom) }

  match section.fill {
    :rock(cut, row, left) =>
      draw_rock(edit canvas, strip.log.rows[row].tray, cut, left, section.top, crop_bytes, crop)
    :lost(_) => canvas.hatch(strip.width, section.top, section.bottom, lost_paper, lost_ink)
    :gap => canvas.hatch(strip.width, section.top, section.bottom, gap_paper, gap_ink)
  }
}

// Crops a few of the tray's lines at a time, so that they're still in the cache when they're
// turned. Those come in eights, as turning's vectors do, so the last crop may overlap the one
// before.
fn draw_rock<E>(
  edit canvas: Canvas,
  tray: Int,
  cut: Cut,
  left: Pixels,
  top: Line,
  bytes_per_crop: Int,
  crop: fn(Int, Rect) -> List<u8> fails E,
) {
  require left + cut.breadth() <= canvas.width,
    canvas.top <= top,
    top + cut.length() <= canvas.bottom
  claim canvas.differs_within(old canvas, left, left + cut.breadth(), top, top + cut.length())
  claim if succeeds { has_rock(canvas, tray, cut, left, top, cut.rect.height()) }

  height = cut.rect.height()
  step = max((bytes_per_crop / (3 * cut.rect.width())).round_down(8), 8)
  for next in 0..height by step {
    invariant has_rock(canvas, tray, cut, left, top, next)

    (start, end) = (min(next, max(height - 8, 0)), min(next + step, height))
    (piece, x, line) = if cut.direction.is_horizontal {
      (cut.strand(start, end), left + start, top)
    } else {
      (cut.part(start, end), left, top + start)
    }

    canvas.turn(read_crop(tray, piece.rect, crop), piece, x, line)
  }
}

// The pixels that come from the first `count` of the tray's lines have been drawn.
spec fn has_rock(canvas: Canvas, tray: Int, cut: Cut, left: Int, top: Int, count: Int) -> Bool {
  every line in top..top + cut.length() {
    every x in left..left + cut.breadth() {
      if (if cut.direction.is_horizontal { x - left } else { line - top }) < count {
        was_read(tray, cut.source(line - top, x - left), canvas.pixel(x, line))
      }
    }
  }
}

// A claim can name this function's calls, but not those of `crop`.
fn read_crop<E>(tray: Int, rect: Rect, crop: fn(Int, Rect) -> List<u8> fails E) -> List<u8> {
  crop(tray, rect)
}
