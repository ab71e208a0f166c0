// A band of an exported picture. Its lines count from the picture's top, and drawing is clipped to
// them, so a shape comes out the same however the picture is divided into bands.
part proofs/canvas

import ./depths { Line }
import ./geometry { Cut, Pixels, Point, Rect }
import ./grid { byte_at, is_same_outside }
import ./groups { Shrink, kept, kept_point }
import ./turning

pub type Color = [u8; 3]
pub type Width = Int where 1 <= it <= 2_000_000  // room for the widest row and its ruler

// Spare bytes for a file format's own use, so that it needn't copy the pixels: at the start of the
// canvas, before each line, and at the end.
pub data Padding { start: Size = 0, line: Size = 0, end: Size = 0 }

pub type Canvas {
  pub readonly top: Line,
  pub readonly bottom: Line,
  pub readonly width: Width,
  pub readonly padding: Padding,
  pub bytes: List<u8>,
} where top < bottom

pub spec fn Canvas.pixel(self, x: Int, line: Int) -> Color {
  opaque
  at = @padding.start + (line - @top) * (@padding.line + 3 * @width) + @padding.line + 3 * x
  [@bytes.get(at) else 0, @bytes.get(at + 1) else 0, @bytes.get(at + 2) else 0]
}

// Only the pixels from `left` up to `right`, on the lines from `top` up to `bottom`, may differ.
pub spec fn Canvas.differs_within(
  self,
  before: Canvas,
  left: Int,
  right: Int,
  top: Int,
  bottom: Int,
) -> Bool {
  @top == before.top
    and @bottom == before.bottom
    and @width == before.width
    and @padding == before.padding
    and @bytes.size == before.bytes.size
    and every line in @top..@bottom {
      every x in 0..@width {
        (left <= x < right and top <= line < bottom) or @pixel(x, line) == before.pixel(x, line)
      }
    }
}

// Returns the color of a picture's pixel, given the pixels of a rectangle that has it.
pub spec fn color_in(crop: [u8], rect: Rect, point: Point) -> Color {
  opaque
  (stride, line, column) = (3 * rect.width(), point.y - rect.top, 3 * (point.x - rect.left))
  [
    byte_at(crop, stride, line, column),
    byte_at(crop, stride, line, column + 1),
    byte_at(crop, stride, line, column + 2),
  ]
}

pub fn Canvas.white(
  top: Line,
  bottom: Line,
  width: Width,
  padding: Padding = Padding {},
) -> Canvas {
  require top < bottom
  claim result.top == top
    and result.bottom == bottom
    and result.width == width
    and result.padding == padding
  claim result.bytes.size
    == padding.start + (bottom - top) * (padding.line + 3 * width) + padding.end
  claim every line in top..bottom {
    every x in 0..width { result.pixel(x, line) == [255, 255, 255] }
  }

  size = padding.start + (bottom - top) * (padding.line + 3 * width) + padding.end
  Canvas { top, bottom, width, padding, bytes: List.filled(size, u8(255)) }
}

pub fn Canvas.stride(self) -> Int { @padding.line + 3 * @width }

// Returns where a pixel is in `bytes`.
pub fn Canvas.offset(self, x: Int, line: Int) -> Int {
  @padding.start + (line - @top) * @stride() + @padding.line + 3 * x
}

pub fn Canvas.fill(edit self, left: Int, right: Int, top: Int, bottom: Int, color: Color) {
  require 0 <= left <= right <= @width
  claim @differs_within(old self, left, right, top, bottom)
  claim every line in max(top, @top)..min(bottom, @bottom) {
    every x in left..right { @pixel(x, line) == color }
  }

  for line in max(top, @top)..min(bottom, @bottom) {
    spec before = self
    fill_pixels(edit @bytes[@offset(left, line)..@offset(right, line)], color)
    proof other_pixels_are_kept(self, before, left, right, line)
    prove every x in left..right {
      @pixel(x, line) == color_at(@bytes[@offset(left, line)..@offset(right, line)], x - left)
    }
  }
}

fn fill_pixels(edit pixels: [u8], color: Color) {
  claim every x in 0..pixels.size / 3 { color_at(pixels, x) == color }

  for x in 0..pixels.size / 3 { pixels.chunk(x, 3).copy_from(color) }
}

// Draws a cut so that its core runs downward. `crop` has the pixels of its rectangle.
pub fn Canvas.turn(edit self, crop: [u8], cut: Cut, left: Pixels, top: Line) {
  require left + cut.breadth() <= @width, @top <= top, top + cut.length() <= @bottom
  claim @differs_within(old self, left, left + cut.breadth(), top, top + cut.length())
  claim every line in top..top + cut.length() {
    every x in left..left + cut.breadth() {
      @pixel(x, line) == color_in(crop, cut.rect, cut.source(line - top, x - left))
    }
  }

  (at, stride) = (@offset(left, top), @stride())
  turning.turn(crop, cut, edit @bytes[at..], stride)
  proof turned_pixels(self, old self, crop, cut, left, top)
}

// The same, keeping only the first of every `shrink` pixels each way.
pub fn Canvas.pick(edit self, crop: [u8], cut: Cut, shrink: Shrink, left: Pixels, top: Line) {
  require left + kept(cut.breadth(), shrink) <= @width
  require @top <= top, top + kept(cut.length(), shrink) <= @bottom
  claim @differs_within(
    old self,
    left,
    left + kept(cut.breadth(), shrink),
    top,
    top + kept(cut.length(), shrink),
  )
  claim @has_picked(crop, cut, shrink, left, top, kept(cut.length(), shrink))

  (width, height) = (kept(cut.breadth(), shrink), kept(cut.length(), shrink))
  for y in 0..height {
    spec before = self
    for x in 0..width {
      invariant @differs_within(before, left, left + x, top + y, top + y + 1)
      invariant every done in left..left + x {
        @pixel(done, top + y) == picked(crop, cut, shrink, done - left, y)
      }

      @set(left + x, top + y, kept_color(crop, cut, shrink, x, y))
    }
  }
}

// The first `count` lines have been picked.
pub spec fn Canvas.has_picked(
  self,
  crop: [u8],
  cut: Cut,
  shrink: Shrink,
  left: Int,
  top: Int,
  count: Int,
) -> Bool {
  every line in top..top + count {
    every x in left..left + kept(cut.breadth(), shrink) {
      @pixel(x, line) == picked(crop, cut, shrink, x - left, line - top)
    }
  }
}

pub spec fn picked(crop: [u8], cut: Cut, shrink: Shrink, x: Int, y: Int) -> Color? {
  opaque
  color_in(crop, cut.rect, try kept_point(cut, shrink, x, y))
}

inline fn kept_color(crop: [u8], cut: Cut, shrink: Shrink, x: Pixels, y: Pixels) -> Color {
  proved require x < kept(cut.breadth(), shrink), y < kept(cut.length(), shrink)
  claim result == picked(crop, cut, shrink, x, y)

  source = cut.source(y * shrink, x * shrink)
  at = (source.y - cut.rect.top) * (3 * cut.rect.width()) + 3 * (source.x - cut.rect.left)
  [crop[at], crop[at + 1], crop[at + 2]]
}

inline fn Canvas.set(edit self, x: Size, line: Int, color: Color) {
  require x < @width
  claim @differs_within(old self, x, x + 1, line, line + 1), @pixel(x, line) == color

  at = @offset(x, line)
  @bytes[at..at + 3].copy_from(color)
}

// Copies all of a narrower canvas onto the same lines of this one.
pub fn Canvas.paste(edit self, other: Canvas, left: Size) {
  require left + other.width <= @width, @top <= other.top, other.bottom <= @bottom
  claim @differs_within(old self, left, left + other.width, other.top, other.bottom)
  claim @has_copy(other, left, other.bottom)

  for line in other.top..other.bottom { @paste_line(other, left, line) }
}

// The other canvas's lines above `bottom` have been pasted.
pub spec fn Canvas.has_copy(self, other: Canvas, left: Int, bottom: Int) -> Bool {
  every line in other.top..bottom {
    every x in left..left + other.width { @pixel(x, line) == other.pixel(x - left, line) }
  }
}

fn Canvas.paste_line(edit self, other: Canvas, left: Size, line: Line) {
  require left + other.width <= @width
  claim @differs_within(old self, left, left + other.width, line, line + 1)
  claim every x in left..left + other.width { @pixel(x, line) == other.pixel(x - left, line) }

  size = 3 * other.width
  @bytes[@offset(left, line)..][..size].copy_from(other.bytes[other.offset(0, line)..][..size])
}

// Paints diagonal stripes from the left side, as if there were `phase` lines above the picture.
pub fn Canvas.hatch(
  edit self,
  width: Int,
  top: Int,
  bottom: Int,
  phase: Line,
  paper: Color,
  ink: Color,
) {
  require 0 <= width <= @width
  claim @differs_within(old self, 0, width, top, bottom)
  claim @is_hatched(width, top, bottom, paper, ink)

  period = 8 * (1 + width / 100)
  var pattern = List<u8>()
  for x in 0..width + period {
    invariant every k in 0..x { color_at(pattern, k) == paper or color_at(pattern, k) == ink }

    pattern.extend(if x % period < period / 8 { ink } else { paper })
  }

  for line in max(top, @top)..min(bottom, @bottom) {
    spec before = self
    shift = (phase + line) % period
    @bytes[@offset(0, line)..@offset(width, line)].copy_from(pattern[3 * shift..][..3 * width])
    proof other_pixels_are_kept(self, before, 0, width, line)
    prove every x in 0..width { @pixel(x, line) == color_at(pattern, shift + x) }
  }
}

pub spec fn Canvas.is_hatched(
  self,
  width: Int,
  top: Int,
  bottom: Int,
  paper: Color,
  ink: Color,
) -> Bool {
  every line in max(top, @top)..min(bottom, @bottom) {
    every x in 0..width { @pixel(x, line) == paper or @pixel(x, line) == ink }
  }
}
