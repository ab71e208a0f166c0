// A whole exported picture: a range of depths in one or more columns, each of which is a sheet.
part rules/plate

import ./canvas { Canvas, Margins, Width }
import ./depths { Exact, Line }
import ./geometry { Rect }
import ./groups { Shrink, Traced, kept }
import ./sheet { Sheet, is_color_of }
import ./strip { Strip }

const gutter = 10  // the white pixels between columns

pub data Column { left: Size, sheet: Sheet }

// It shows the strip's lines from `top` up to `bottom`. Its width and height are in pixels.
pub type Plate {
  pub readonly top: Line,
  pub readonly bottom: Line,
  pub readonly shrink: Shrink,
  pub readonly width: Width,
  pub readonly height: Line,
  pub readonly columns: List<Column>,
} where top < bottom and height > 0
  claim @columns.size > 0, @columns[0].left == 0
  claim @columns[@columns.size - 1].right() == @width
  claim every j in 0..@columns.size {
    every i in 0..j { @columns[i].right() <= @columns[j].left }
  }

pub table BadColumns | message: Str {
  too_short          | "--column is shorter than one line of pixels at full size"
  too_wide           | "the picture would be over 2,000,000 pixels wide, so give a longer --column"
}

// Makes a plate of one column.
pub fn Plate.new(sheet: Sheet) -> Plate {
  Plate {
    top: sheet.groups.top,
    bottom: sheet.groups.bottom,
    shrink: sheet.groups.shrink,
    width: sheet.width,
    height: sheet.height(),
    columns: [Column { left: 0, sheet }],
  }
}

// Each column's end is measured from the range's top, so that rounding never builds up.
pub fn in_columns(strip: Strip, top: Line, bottom: Line, shrink: Shrink, length: Exact) -> Plate {
  require top < bottom

  if length < depths.exact_per_line { fail BadColumns.too_short }

  var plate = Plate(Sheet(strip, top, line_below(top, length, bottom), shrink))
  while plate.bottom < bottom {
    plate.add_column(strip, line_below(top, (plate.columns.size + 1) * length, bottom))
  }

  plate
}

// Returns the line nearest to an exact distance below `top`, or `bottom` if that comes first.
fn line_below(top: Line, distance: Size, bottom: Line) -> Line {
  exact = Exact.of(distance) else return bottom  // No range is that long.
  min(top + depths.nearest_line(exact), bottom)
}

fn Plate.add_column(edit self, strip: Strip, bottom: Line) {
  require @bottom < bottom

  column = Column { left: @width + gutter, sheet: Sheet(strip, @bottom, bottom, @shrink) }
  @width = Width.of(column.left + column.sheet.width) else fail BadColumns.too_wide
  @height = max(@height, column.sheet.height())
  @bottom = bottom
  @columns.push(column)
}

// Draws the picture's lines from `top` up to `bottom`. `crop` returns the pixels of part of a tray.
pub fn Plate.draw<E>(
  self,
  strip: Strip,
  top: Line,
  bottom: Line,
  crop: fn(Int, Rect) -> List<u8> fails E,
  margins: Margins = Margins {},
) -> Canvas {
  require top < bottom <= @height
  claim if succeeds {
    result.top == top and result.bottom == bottom and result.width == @width
  }

  claim if succeeds {
    result.margins == margins
      and result.bytes.size
        == margins.start + (bottom - top) * (margins.line + 3 * @width) + margins.end
  }

  claim if succeeds { @is_drawn_on(result, strip) }
  claim if succeeds {
    every column in @columns { column.has_bars(result, strip) }
  }

  // A lone column is the whole picture, so it needn't be copied.
  if @columns is [only] { return only.sheet.draw(strip, top, bottom, crop, margins) }

  var canvas = Canvas.white(top, bottom, @width, margins)
  for at, column in @columns {
    invariant every k in 0..at { @columns[k].is_drawn_on(canvas, strip) }
    invariant every k in 0..at { @columns[k].has_bars(canvas, strip) }

    end = min(bottom, column.sheet.height())
    if top < end {
      canvas.paste(column.sheet.draw(strip, top, end, crop), column.left)
    }
  }

  canvas
}

// A column has all that's to its right, as far as the next one. Returns none below its end.
pub fn Plate.trace(self, strip: Strip, x: Size, y: Size) -> Traced? {
  column = @columns.last_where(column => column.left <= x) else panic("the first column is at 0")
  column.sheet.groups.trace(strip, x - column.left, y)
}
