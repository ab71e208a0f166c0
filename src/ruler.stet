// The depth scale, to the right of the strip. Being there, it doesn't shift the strip's pixels,
// however wide its labels are.
import decimal
import ./canvas { Canvas, Color }
import ./depths { Line, Resolution }
import ./geometry { Pixels }
import ./groups { Groups }

const ink: Color = [0, 0, 0]
pub const overlap_color: Color = [220, 38, 38]

// These are in dots. A dot is one pixel beside a narrow strip, and more beside a wide one.
const flag_width = 4
const spine_x = 6
const label_x = 13
const label_height = 10
const glyph_width = 6
const min_label_spacing = 40

// It has a line of pixels for each group. `tick` is the millimeters between ticks, and every tenth
// tick has a label.
pub type Ruler {
  pub readonly left: Pixels,
  groups: Groups,
  resolution: Resolution,
  dot: Size,
  tick: Int,
}
  claim @dot > 0

pub fn Ruler.new(left: Pixels, groups: Groups, resolution: Resolution) -> Ruler {
  dot = 1 + left / 160
  tick = tick_for(min_label_spacing * dot * groups.shrink, resolution)
  Ruler { left, groups, resolution, dot, tick }
}

// Returns the first of 1, 2, 5, 10, 20 and so on that leaves this many lines between labels.
fn tick_for(lines: Int, resolution: Resolution) -> Int {
  var power = 1
  loop {
    for tick in [power, 2 * power, 5 * power] {
      if 10 * tick * resolution >= 1000 * lines { return tick }
    }

    power *= 10
  }
}

pub fn Ruler.width(self) -> Int {
  longest = label(depths.millimeters(@groups.bottom, @resolution))
  (label_x + glyph_width * longest.size + 1) * @dot
}

fn label(millimeters: Int) -> Text { "{decimal.text(millimeters, 3)} m" }

pub spec fn Ruler.spares_the_strip(self, after: Canvas, before: Canvas) -> Bool {
  after.differs_within(before, @left, before.width, before.top, before.bottom)
}

pub spec fn Ruler.spares_the_bars(self, after: Canvas, before: Canvas) -> Bool {
  after.differs_within(before, @left + spine_x * @dot, before.width, before.top, before.bottom)
}

// Returns the pixel that a red bar starts at, and the one after its end.
pub spec fn Ruler.bar(self) -> (Int, Int) { (@left + @dot, @left + (1 + flag_width) * @dot) }

// The top edge of a tick is at its depth, and its label is just below. The top of the range always
// has a label, so that even a short range has one.
pub fn Ruler.draw(self, edit canvas: Canvas) {
  claim @spares_the_strip(canvas, old canvas), @spares_the_bars(canvas, old canvas)

  height = @groups.count()
  @paint(edit canvas, spine_x, 1, 0, height, ink)
  @draw_label(edit canvas, 0, depths.millimeters(@groups.top, @resolution))

  label_lines = label_height * @dot
  highest = max(@groups.start(canvas.top) - (label_lines + 1) * @groups.shrink, 0)
  first = depths.millimeters(highest, @resolution) / @tick
  last = depths.millimeters(@groups.end(canvas.bottom - 1), @resolution) / @tick
  for count in first..=last {
    // A tick past the deepest line can't be on any canvas.
    line = depths.nearest_line(depths.Exact.of(count * @tick * @resolution) else break)
    if line >= @groups.bottom { break }  // A short last group doesn't reach this depth.

    y = @groups.y_of(line)
    @paint(edit canvas, spine_x, if count % 5 == 0 { 5 } else { 3 }, y, y + @dot, ink)
    if count % 10 == 0 and label_lines <= y <= height - label_lines {
      @draw_label(edit canvas, y, count * @tick)
    }
  }
}

// Puts a red bar between the strip and the scale.
pub fn Ruler.flag_overlap(self, edit canvas: Canvas, top: Line, bottom: Line) {
  claim @spares_the_strip(canvas, old canvas)
  claim canvas.differs_within(old canvas, @bar().0, @bar().1, top, bottom), @bar().1 <= canvas.width
  claim every y in max(top, canvas.top)..min(bottom, canvas.bottom) {
    every x in @bar().0..@bar().1 { canvas.pixel(x, y) == overlap_color }
  }

  @paint(edit canvas, 1, flag_width, top, bottom, overlap_color)
}

fn Ruler.draw_label(self, edit canvas: Canvas, line: Line, millimeters: Int) {
  claim @spares_the_strip(canvas, old canvas), @spares_the_bars(canvas, old canvas)

  text = label(millimeters)
  @paint(edit canvas, spine_x, label_x - spine_x + glyph_width, line, line + @dot, ink)
  for index, character in text.bytes {
    for y, bits in glyph(character) {
      top = line + (y + 2) * @dot
      for x in 0..5 {
        if ((bits >> (4 - x)) & 1) == 1 {
          @paint(edit canvas, label_x + glyph_width * index + x, 1, top, top + @dot, ink)
        }
      }
    }
  }
}

// `x` and `width` are in dots.
fn Ruler.paint(
  self,
  edit canvas: Canvas,
  x: Size,
  width: Int,
  top: Int,
  bottom: Int,
  color: Color,
) {
  claim @spares_the_strip(canvas, old canvas)
  claim canvas.differs_within(old canvas, @left + x * @dot, @left + (x + width) * @dot, top, bottom)

  canvas.fill(@left + x * @dot, @left + (x + width) * @dot, top, bottom, color)
}

// Seven lines of five dots, with the leftmost in the highest bit.
table glyph(character: u8) -> [u8; 7] {
  '0'  => [0x0e, 0x11, 0x11, 0x11, 0x11, 0x11, 0x0e]
  '1'  => [0x04, 0x0c, 0x04, 0x04, 0x04, 0x04, 0x0e]
  '2'  => [0x0e, 0x11, 0x01, 0x02, 0x04, 0x08, 0x1f]
  '3'  => [0x1e, 0x01, 0x01, 0x0e, 0x01, 0x01, 0x1e]
  '4'  => [0x02, 0x06, 0x0a, 0x12, 0x1f, 0x02, 0x02]
  '5'  => [0x1f, 0x10, 0x1e, 0x01, 0x01, 0x11, 0x0e]
  '6'  => [0x06, 0x08, 0x10, 0x1e, 0x11, 0x11, 0x0e]
  '7'  => [0x1f, 0x01, 0x02, 0x04, 0x08, 0x08, 0x08]
  '8'  => [0x0e, 0x11, 0x11, 0x0e, 0x11, 0x11, 0x0e]
  '9'  => [0x0e, 0x11, 0x11, 0x0f, 0x01, 0x02, 0x0c]
  '.'  => [0x00, 0x00, 0x00, 0x00, 0x00, 0x0c, 0x0c]
  'm'  => [0x00, 0x00, 0x1a, 0x15, 0x15, 0x15, 0x15]
  else => [0; 7]
}
