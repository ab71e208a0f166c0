// The picture of a range of depths: the strip, with its ruler on the right.
import ./canvas { Canvas, Color, Margins, Width }
import ./depths { Line }
import ./geometry { Rect }
import ./ruler { Ruler }
import ./strip { Strip }
import ./turning

// Neither looks like rock: a recorded loss is blue, and any other gap is gray.
const lost_paper: Color = [219, 234, 254]
const lost_ink: Color = [37, 99, 235]
const gap_paper: Color = [243, 244, 246]
const gap_ink: Color = [156, 163, 175]

pub data Sheet { top: Line, bottom: Line, width: Width, ruler: Ruler } where top < bottom

pub fn Sheet.new(strip: Strip, top: Line, bottom: Line) -> Sheet {
  require top < bottom

  ruler = Ruler(strip.width, top, bottom, strip.log.resolution)
  Sheet { top, bottom, width: strip.width + ruler.width(), ruler }
}

pub fn Sheet.height(self) -> Int { @bottom - @top }

// Draws the lines from `top` up to `bottom`. `crop` returns the pixels of part of a tray.
pub fn Sheet.draw<E>(
  self,
  strip: Strip,
  top: Line,
  bottom: Line,
  crop: fn(Int, Rect) -> List<u8> fails E,
  margins: Margins = Margins {},
) -> Canvas {
  require @top <= top < bottom <= @bottom

  var canvas = Canvas.white(top, bottom, @width, margins)
  for section in strip.sections(top, bottom) {
    match section.fill {
      :rock(cut, row, left) => {
        pixels = crop(strip.log.rows[row].tray, cut.rect)
        start = canvas.offset(left, section.top)
        stride = canvas.stride()
        turning.turn(pixels, cut, edit canvas.bytes[start..], stride)
      }
      :lost(_) => canvas.hatch(strip.width, section.top, section.bottom, lost_paper, lost_ink)
      :gap => canvas.hatch(strip.width, section.top, section.bottom, gap_paper, gap_ink)
    }

    if section.is_overlap {
      @ruler.flag_overlap(edit canvas, section.top, section.bottom)
    }
  }

  @ruler.draw(edit canvas)
  canvas
}
