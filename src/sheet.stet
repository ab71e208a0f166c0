// The picture of a range of depths: the strip, which may be shrunk, with its ruler on the right.
import ./canvas { Canvas, Color, Padding, Width, color_in }
import ./depths { Line }
import ./geometry { Cut, Pixels, Point, Rect }
import ./groups { Groups, Shrink, kept, kept_point }
import ./ruler { Ruler, overlap_color }
import ./strip { Origin, Section, Strip }

// Neither looks like rock: a recorded loss is blue, and any other gap is gray.
const lost_paper: Color = [219, 234, 254]
const lost_ink: Color = [37, 99, 235]
const gap_paper: Color = [243, 244, 246]
const gap_ink: Color = [156, 163, 175]

const crop_bytes = 64 * 1024
const read_cost = 3072  // Reading even a short line takes as long as copying this many bytes.

pub data Sheet { groups: Groups, width: Width, ruler: Ruler }

pub fn Sheet.new(strip: Strip, top: Line, bottom: Line, shrink: Shrink = 1) -> Sheet {
  require top < bottom

  groups = Groups { top, bottom, shrink }
  ruler = Ruler(kept(strip.width, shrink), groups, strip.log.resolution)
  Sheet { groups, width: ruler.left + ruler.width(), ruler }
}

pub fn Sheet.height(self) -> Line { @groups.count() }

// A crop of the tray gave this color for the point.
pub spec fn was_read(tray: Int, point: Point, color: Color) -> Bool {
  any read_crop(from, rect, _) returned pixels {
    from == tray and rect.has(point) and color == color_in(pixels, rect, point)
  }
}

// Each pixel of the strip on these lines is what `trace` says that it is.
pub spec fn shows(canvas: Canvas, groups: Groups, strip: Strip, top: Int, bottom: Int) -> Bool {
  every y in top..bottom {
    every x in 0..kept(strip.width, groups.shrink) {
      is_color_of(canvas.pixel(x, y), groups.plain_origin(strip, x, y), strip)
    }
  }
}

pub spec fn is_color_of(color: Color, origin: Origin, strip: Strip) -> Bool {
  match origin {
    :rock(row, point) =>
      0 <= row < strip.log.rows.size and was_read(strip.log.rows[row].tray, point, color)
    :lost(_) => color == lost_paper or color == lost_ink
    :gap => color == gap_paper or color == gap_ink
    :blank => color == [255, 255, 255]
  }
}

// Each line above `bottom` has the red bar if its group has an overlap. The sheet starts at `left`.
pub spec fn Sheet.has_bars(self, canvas: Canvas, strip: Strip, left: Int, bottom: Int) -> Bool {
  every y in canvas.top..bottom {
    if @groups.has_overlap(strip, y) {
      @ruler.bar().1 <= @width and every x in left + @ruler.bar().0..left + @ruler.bar().1 {
        canvas.pixel(x, y) == overlap_color
      }
    }
  }
}

spec fn is_white(canvas: Canvas, width: Int, top: Int, bottom: Int) -> Bool {
  every line in top..bottom {
    every x in 0..width { canvas.pixel(x, line) == [255, 255, 255] }
  }
}

// Draws the picture's lines from `top` up to `bottom`. `crop` returns the pixels of part of a tray.
pub fn Sheet.draw<E>(
  self,
  strip: Strip,
  top: Line,
  bottom: Line,
  crop: fn(Int, Rect) -> List<u8> fails E,
  padding: Padding = Padding {},
) -> Canvas {
  require top < bottom <= @height(), kept(strip.width, @groups.shrink) == @ruler.left <= @width
  claim if succeeds {
    result.top == top and result.bottom == bottom and result.width == @width
  }

  claim if succeeds {
    result.padding == padding
      and result.bytes.size
        == padding.start + (bottom - top) * (padding.line + 3 * @width) + padding.end
  }

  claim if succeeds { shows(result, @groups, strip, top, bottom) }
  claim if succeeds { @has_bars(result, strip, 0, bottom) }

  var canvas = Canvas.white(top, bottom, @width, padding)
  sections = @groups.sections(strip, top, bottom)

  // The lines above `done` are finished, and the rest are still white.
  spec var done = if sections.is_empty() { bottom } else { sections[0].top }
  for at, section in sections {
    invariant if sections.size > 0 {
      done == if at == 0 { sections[0].top } else { sections[at - 1].bottom }
    }

    invariant if sections.size == 0 { done == bottom }
    invariant shows(canvas, @groups, strip, top, done), is_white(canvas, @ruler.left, done, bottom)
    invariant @has_bars(canvas, strip, 0, done)

    draw_section(edit canvas, @groups, strip, section, crop)
    if section.is_overlap {
      @ruler.flag_overlap(edit canvas, section.top, section.bottom)
    }

    spec done = section.bottom
  }

  prove every y in done..bottom {
    every x in 0..@ruler.left { @groups.plain_origin(strip, x, y) is :blank }
  }

  @ruler.draw(edit canvas)
  canvas
}

fn draw_section<E>(
  edit canvas: Canvas,
  groups: Groups,
  strip: Strip,
  section: Section,
  crop: fn(Int, Rect) -> List<u8> fails E,
) {
  proved require groups.has_section(strip, section),
    canvas.top <= section.top,
    section.bottom <= canvas.bottom
  proved require kept(strip.width, groups.shrink) <= canvas.width,
    is_white(canvas, kept(strip.width, groups.shrink), section.top, section.bottom)
  claim canvas.differs_within(
    old canvas,
    0,
    kept(strip.width, groups.shrink),
    section.top,
    section.bottom,
  )
  claim if succeeds { shows(canvas, groups, strip, section.top, section.bottom) }

  (width, top, bottom) = (kept(strip.width, groups.shrink), section.top, section.bottom)
  match section.fill {
    :rock(cut, row, left) => {
      tray = strip.log.rows[row].tray
      shown = cut.part(0, (bottom - top - 1) * groups.shrink + 1)
      if groups.shrink == 1 {
        draw_rock(edit canvas, tray, shown, left, top, crop_bytes, crop)
      } else {
        draw_shrunk_rock(edit canvas, tray, shown, groups.shrink, left, top, crop)
      }
    }
    :lost(_) => canvas.hatch(width, top, bottom, groups.top, lost_paper, lost_ink)
    :gap => canvas.hatch(width, top, bottom, groups.top, gap_paper, gap_ink)
  }
}

// Crops a few of the tray's lines at a time, so that they're still in the cache when they're
// turned. Those come in eights, as turning's vectors do, so the last crop may overlap the one
// before.
fn draw_rock<E>(
  edit canvas: Canvas,
  tray: Int,
  cut: Cut,
  left: Pixels,
  top: Line,
  bytes_per_crop: Int,
  crop: fn(Int, Rect) -> List<u8> fails E,
) {
  require left + cut.breadth() <= canvas.width,
    canvas.top <= top,
    top + cut.length() <= canvas.bottom
  claim canvas.differs_within(old canvas, left, left + cut.breadth(), top, top + cut.length())
  claim if succeeds { has_rock(canvas, tray, cut, left, top, cut.rect.height()) }

  height = cut.rect.height()
  step = max((bytes_per_crop / (3 * cut.rect.width())).round_down(8), 8)
  for next in 0..height by step {
    invariant has_rock(canvas, tray, cut, left, top, next)

    (start, end) = (min(next, max(height - 8, 0)), min(next + step, height))
    (piece, x, line) = if cut.direction.is_horizontal {
      (cut.strand(start, end), left + start, top)
    } else {
      (cut.part(start, end), left, top + start)
    }

    canvas.turn(read_crop(tray, piece.rect, crop), piece, x, line)
  }
}

// The pixels that come from the first `count` of the tray's lines have been drawn.
spec fn has_rock(canvas: Canvas, tray: Int, cut: Cut, left: Int, top: Int, count: Int) -> Bool {
  every line in top..top + cut.length() {
    every x in left..left + cut.breadth() {
      if (if cut.direction.is_horizontal { x - left } else { line - top }) < count {
        was_read(tray, cut.source(line - top, x - left), canvas.pixel(x, line))
      }
    }
  }
}

// `left` is where the cut starts in the full-size strip, so its own first pixels may not be kept.
fn draw_shrunk_rock<E>(
  edit canvas: Canvas,
  tray: Int,
  cut: Cut,
  shrink: Shrink,
  left: Pixels,
  top: Line,
  crop: fn(Int, Rect) -> List<u8> fails E,
) {
  proved require left + cut.breadth() <= geometry.max_side
  claim canvas.differs_within(
    old canvas,
    kept(left, shrink),
    kept(left + cut.breadth(), shrink),
    top,
    top + kept(cut.length(), shrink),
  )
  claim if succeeds {
    every y in top..top + kept(cut.length(), shrink) {
      every x in kept(left, shrink)..kept(left + cut.breadth(), shrink) {
        was_read(tray, cut.source((y - top) * shrink, x * shrink - left), canvas.pixel(x, y))
      }
    }
  }

  first = kept(left, shrink)
  if first * shrink >= left + cut.breadth() { return }

  aligned = cut.strand(first * shrink - left, cut.breadth())
  prove first + kept(aligned.breadth(), shrink) == kept(left + cut.breadth(), shrink)
  pick_rock(edit canvas, tray, aligned, shrink, first, top, crop_bytes, crop)
}

// Crops each of the tray's lines that has a pixel to keep, or several at once if those between them
// cost less to read than another crop does.
fn pick_rock<E>(
  edit canvas: Canvas,
  tray: Int,
  cut: Cut,
  shrink: Shrink,
  left: Pixels,
  top: Line,
  bytes_per_crop: Int,
  crop: fn(Int, Rect) -> List<u8> fails E,
) {
  require left + kept(cut.breadth(), shrink) <= canvas.width
  require canvas.top <= top, top + kept(cut.length(), shrink) <= canvas.bottom
  claim canvas.differs_within(
    old canvas,
    left,
    left + kept(cut.breadth(), shrink),
    top,
    top + kept(cut.length(), shrink),
  )
  claim if succeeds {
    has_shrunk_rock(canvas, tray, cut, shrink, left, top, kept(cut.rect.height(), shrink))
  }

  count = kept(cut.rect.height(), shrink)
  step = max(bytes_per_crop / (shrink * max(3 * cut.rect.width(), read_cost)), 1)

  for next in 0..count by step {
    piece = kept_lines(cut, shrink, next, min(next + step, count))
    (x, y) = if cut.direction.is_horizontal { (left + next, top) } else { (left, top + next) }
    canvas.pick(read_crop(tray, piece.rect, crop), piece, shrink, x, y)

    prove every line in y..y + kept(piece.length(), shrink) {
      every column in x..x + kept(piece.breadth(), shrink) {
        kept_point(cut, shrink, column - left, line - top) is some(point)
          and was_read(tray, point, canvas.pixel(column, line))
      }
    } by {
      prove kept_point(piece, shrink, column - x, line - y)
        == kept_point(cut, shrink, column - left, line - top)
    }
  }
}

// Of the tray's lines that a shrunk cut keeps, returns the piece that has those from `first` up to
// `end`.
fn kept_lines(cut: Cut, shrink: Shrink, first: Pixels, end: Pixels) -> Cut {
  require first < end
  claim kept(result.breadth(), shrink)
    == if cut.direction.is_horizontal { end - first } else { kept(cut.breadth(), shrink) }
  claim kept(result.length(), shrink)
    == if cut.direction.is_horizontal { kept(cut.length(), shrink) } else { end - first }
  claim every y in 0..kept(result.length(), shrink) {
    every x in 0..kept(result.breadth(), shrink) {
      kept_point(result, shrink, x, y) is some(point)
        and result.rect.has(point)
        and point
          == if cut.direction.is_horizontal {
            kept_point(cut, shrink, first + x, y)
          } else {
            kept_point(cut, shrink, x, first + y)
          }
    }
  }

  (from, to) = (first * shrink, (end - 1) * shrink + 1)
  if cut.direction.is_horizontal { cut.strand(from, to) } else { cut.part(from, to) }
}

// The pixels that come from the first `count` of the tray's kept lines have been drawn.
spec fn has_shrunk_rock(
  canvas: Canvas,
  tray: Int,
  cut: Cut,
  shrink: Shrink,
  left: Int,
  top: Int,
  count: Int,
) -> Bool {
  every y in top..top + kept(cut.length(), shrink) {
    every x in left..left + kept(cut.breadth(), shrink) {
      if (if cut.direction.is_horizontal { x - left } else { y - top }) < count {
        kept_point(cut, shrink, x - left, y - top) is some(point)
          and was_read(tray, point, canvas.pixel(x, y))
      }
    }
  }
}

// A claim can name this function's calls, but not those of `crop`.
fn read_crop<E>(tray: Int, rect: Rect, crop: fn(Int, Rect) -> List<u8> fails E) -> List<u8> {
  crop(tray, rect)
}
