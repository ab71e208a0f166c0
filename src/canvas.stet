// A band of an exported picture. Its lines have the strip's numbers, and drawing is clipped to
// them, so a shape comes out the same however the picture is divided into bands.
import ./depths { Line }

pub type Color = [u8; 3]
pub type Width = Int where 1 <= it <= 2_000_000  // room for the widest row and its ruler

// Spare bytes for a file format's own use, so that it needn't copy the pixels: at the start of the
// canvas, before each line, and at the end.
pub data Margins { start: Size = 0, line: Size = 0, end: Size = 0 }

pub type Canvas {
  pub readonly top: Line,
  pub readonly bottom: Line,
  pub readonly width: Width,
  margins: Margins,
  pub bytes: List<u8>,
} where top < bottom

pub fn Canvas.white(
  top: Line,
  bottom: Line,
  width: Width,
  margins: Margins = Margins {},
) -> Canvas {
  require top < bottom

  size = margins.start + (bottom - top) * (margins.line + 3 * width) + margins.end
  Canvas { top, bottom, width, margins, bytes: List.filled(size, u8(255)) }
}

pub fn Canvas.stride(self) -> Int { @margins.line + 3 * @width }

// Returns where a pixel is in `bytes`.
pub fn Canvas.offset(self, x: Int, line: Int) -> Int {
  @margins.start + (line - @top) * @stride() + @margins.line + 3 * x
}

pub fn Canvas.fill(edit self, left: Int, right: Int, top: Int, bottom: Int, color: Color) {
  require 0 <= left <= right <= @width

  for line in max(top, @top)..min(bottom, @bottom) {
    edit pixels = @bytes[@offset(left, line)..@offset(right, line)]
    for x in 0..right - left { pixels.chunk(x, 3).copy_from(color) }
  }
}

// Paints diagonal stripes from the left side.
pub fn Canvas.hatch(edit self, width: Int, top: Int, bottom: Int, paper: Color, ink: Color) {
  period = 8 * (1 + width / 100)
  var pattern = List<u8>()
  for x in 0..width + period {
    pattern.extend(if x % period < period / 8 { ink } else { paper })
  }

  for line in max(top, @top)..min(bottom, @bottom) {
    @bytes[@offset(0, line)..@offset(width, line)].copy_from(
      pattern[3 * (line % period)..][..3 * width]
    )
  }
}
