// From a canvas's bytes to its pixels.
part of canvas

spec fn color_at(bytes: [u8], index: Int) -> Color {
  [bytes.get(3 * index) else 0, bytes.get(3 * index + 1) else 0, bytes.get(3 * index + 2) else 0]
}

spec fn Canvas.start_of(self, x: Int, line: Int) -> Int {
  @padding.start + (line - @top) * (@padding.line + 3 * @width) + @padding.line + 3 * x
}

spec fn Canvas.has_shape_of(self, other: Canvas) -> Bool {
  @top == other.top
    and @bottom == other.bottom
    and @width == other.width
    and @padding == other.padding
}

proof fn other_pixels_are_kept(after: Canvas, before: Canvas, left: Int, right: Int, written: Int) {
  require after.has_shape_of(before), 0 <= left, right <= after.width
  require is_same_outside(
    after.bytes,
    before.bytes,
    after.start_of(left, written),
    after.start_of(right, written),
  )
  claim after.differs_within(before, left, right, written, written + 1)

  prove every line in after.top..after.bottom {
    every x in 0..after.width {
      (left <= x < right and line == written) or after.pixel(x, line) == before.pixel(x, line)
    }
  }
}

proof fn turned_pixels(
  after: Canvas,
  before: Canvas,
  crop: [u8],
  cut: Cut,
  left: Pixels,
  top: Line,
) {
  require after.has_shape_of(before), left + cut.breadth() <= after.width, after.top <= top
  require 0 <= after.start_of(left, top) <= after.bytes.size
  require is_same_outside(after.bytes, before.bytes, after.start_of(left, top), after.bytes.size)
  require turning.is_turned(
    after.bytes[after.start_of(left, top)..],
    before.bytes[after.start_of(left, top)..],
    after.padding.line + 3 * after.width,
    crop,
    cut,
  )
  claim every line in after.top..after.bottom {
    every x in 0..after.width {
      after.pixel(x, line)
        == if 0 <= line - top < cut.length() and 0 <= x - left < cut.breadth() {
          color_in(crop, cut.rect, cut.source(line - top, x - left))
        } else {
          before.pixel(x, line)
        }
    }
  } by {
    stride = after.padding.line + 3 * after.width
    at = after.start_of(left, top)

    // The turned lines start at `left`, so a pixel before that is at the end of the line above.
    (down, column) = if x >= left {
      (line - top, 3 * (x - left))
    } else {
      (line - top - 1, stride + 3 * (x - left))
    }

    if down >= 0 {
      pixel_is_three_bytes(after, x, line, at, stride, down, column)
    }
  }
}

proof fn pixel_is_three_bytes(
  canvas: Canvas,
  x: Int,
  line: Int,
  at: Int,
  stride: Int,
  down: Int,
  column: Int,
) {
  require 0 <= at <= canvas.bytes.size, 0 <= down, 0 <= stride, 0 <= column
  require canvas.start_of(x, line) == at + down * stride + column
  claim canvas.pixel(x, line) == [
    byte_at(canvas.bytes[at..], stride, down, column),
    byte_at(canvas.bytes[at..], stride, down, column + 1),
    byte_at(canvas.bytes[at..], stride, down, column + 2),
  ]
}
