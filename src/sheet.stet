// The picture of a range of depths: the strip, with its ruler on the right.
import ./canvas { Canvas, Color, Margins, Width }
import ./depths { Line }
import ./geometry { Cut, Pixels, Rect }
import ./ruler { Ruler }
import ./strip { Strip }

// Neither looks like rock: a recorded loss is blue, and any other gap is gray.
const lost_paper: Color = [219, 234, 254]
const lost_ink: Color = [37, 99, 235]
const gap_paper: Color = [243, 244, 246]
const gap_ink: Color = [156, 163, 175]

const crop_bytes = 64 * 1024

pub data Sheet { top: Line, bottom: Line, width: Width, ruler: Ruler } where top < bottom

pub fn Sheet.new(strip: Strip, top: Line, bottom: Line) -> Sheet {
  require top < bottom

  ruler = Ruler(strip.width, top, bottom, strip.log.resolution)
  Sheet { top, bottom, width: strip.width + ruler.width(), ruler }
}

pub fn Sheet.height(self) -> Int { @bottom - @top }

// Draws the lines from `top` up to `bottom`. `crop` returns the pixels of part of a tray.
pub fn Sheet.draw<E>(
  self,
  strip: Strip,
  top: Line,
  bottom: Line,
  crop: fn(Int, Rect) -> List<u8> fails E,
  margins: Margins = Margins {},
) -> Canvas {
  require @top <= top < bottom <= @bottom

  var canvas = Canvas.white(top, bottom, @width, margins)
  for section in strip.sections(top, bottom) {
    match section.fill {
      :rock(cut, row, left) => {
        tray = strip.log.rows[row].tray
        draw_rock(edit canvas, cut, left, section.top, crop_bytes, rect => crop(tray, rect))
      }
      :lost(_) => canvas.hatch(strip.width, section.top, section.bottom, lost_paper, lost_ink)
      :gap => canvas.hatch(strip.width, section.top, section.bottom, gap_paper, gap_ink)
    }

    if section.is_overlap {
      @ruler.flag_overlap(edit canvas, section.top, section.bottom)
    }
  }

  @ruler.draw(edit canvas)
  canvas
}

// Crops a few of the tray's lines at a time, so that they're still in the cache when they're
// turned. Those come in eights, as turning's vectors do, so the last crop may overlap the one
// before.
fn draw_rock<E>(
  edit canvas: Canvas,
  cut: Cut,
  left: Pixels,
  top: Line,
  bytes_per_crop: Int,
  crop: fn(Rect) -> List<u8> fails E,
) {
  height = cut.rect.height()
  step = max((bytes_per_crop / (3 * cut.rect.width())).round_down(8), 8)
  for next in 0..height by step {
    (start, end) = (min(next, max(height - 8, 0)), min(next + step, height))
    (piece, x, line) = if cut.direction.is_horizontal {
      (cut.strand(start, end), left + start, top)
    } else {
      (cut.part(start, end), left, top + start)
    }

    canvas.turn(crop(piece.rect), piece, x, line)
  }
}
