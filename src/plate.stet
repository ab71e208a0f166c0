// A whole exported picture: a range of depths in one or more columns, each of which is a sheet.
part rules/plate

import ./canvas { Canvas, Padding, Width }
import ./depths { Exact, Line }
import ./geometry { Pixels, Rect }
import ./groups { Shrink, Traced, each_line_has_one_group, kept, shows_one_of_its_own_lines }
import ./sheet { Sheet, is_color_of }
import ./strip { Origin, Strip, no_pixel_is_shown_twice }

const gutter = 10  // the white pixels between columns

pub data Column { left: Size, sheet: Sheet }

// It shows the strip's lines from `top` up to `bottom`. Its width and height are in pixels.
pub type Plate {
  pub readonly top: Line,
  pub readonly bottom: Line,
  pub readonly shrink: Shrink,
  pub readonly width: Width,
  pub readonly height: Line,
  pub readonly columns: List<Column>,
} where top < bottom and height > 0
  claim @columns.size > 0, @columns[0].left == 0
  claim @columns[@columns.size - 1].right() == @width
  claim every j in 0..@columns.size {
    every i in 0..j { @columns[i].right() <= @columns[j].left }
  }
  claim every k in 1..@columns.size { @columns[k].left == @columns[k - 1].right() + 10 }

  // The columns take the range's lines in order, with no break.
  claim @columns[0].sheet.groups.top == @top
  claim @columns[@columns.size - 1].sheet.groups.bottom == @bottom
  claim every column in @columns {
    @top <= column.sheet.groups.top
      and column.sheet.groups.bottom <= @bottom
      and column.sheet.groups.shrink == @shrink
  }
  claim every j in 0..@columns.size {
    every i in 0..j {
      @columns[i].sheet.groups.bottom <= @columns[j].sheet.groups.top
    }
  }
  claim every line in @top..@bottom {
    any column in @columns { column.has(line) }
  }
  claim every column in @columns { column.sheet.height() <= @height }

pub table BadColumns | message: Str {
  too_short          | "--column is shorter than one line of pixels at full size"
  too_wide           | "the picture would be over 2,000,000 pixels wide, so give a longer --column"
}

// Makes a plate of one column.
pub fn Plate.new(sheet: Sheet) -> Plate {
  Plate {
    top: sheet.groups.top,
    bottom: sheet.groups.bottom,
    shrink: sheet.groups.shrink,
    width: sheet.width,
    height: sheet.height(),
    columns: [Column { left: 0, sheet }],
  }
}

// Each column's end is measured from the range's top, so that rounding never builds up.
pub fn in_columns(strip: Strip, top: Line, bottom: Line, shrink: Shrink, length: Exact) -> Plate {
  require top < bottom
  claim if succeeds {
    result.top == top and result.bottom == bottom and result.shrink == shrink
  }

  claim if succeeds { result.is_cut_every(length) }

  if length < depths.exact_per_line { fail BadColumns.too_short }

  var plate = Plate(Sheet(strip, top, line_below(top, length, bottom), shrink))
  while plate.bottom < bottom {
    invariant plate.bottom == bottom or is_nearest(plate.bottom - top, plate.columns.size, length)

    plate.add_column(strip, line_below(top, (plate.columns.size + 1) * length, bottom))
  }

  plate
}

// Returns the line nearest to an exact distance below `top`, or `bottom` if that comes first.
fn line_below(top: Line, distance: Size, bottom: Line) -> Line {
  exact = Exact.of(distance) else return bottom  // No range is that long.
  min(top + depths.nearest_line(exact), bottom)
}

fn Plate.add_column(edit self, strip: Strip, bottom: Line) {
  require @bottom < bottom
  claim @top == old @top and @shrink == old @shrink
  claim if succeeds {
    @bottom == bottom
      and @columns.last() is some(last)
      and @columns == old @columns + [last]
      and last.sheet.groups.top == old @bottom
  }

  column = Column { left: @width + gutter, sheet: Sheet(strip, @bottom, bottom, @shrink) }
  @width = Width.of(column.left + column.sheet.width) else fail BadColumns.too_wide
  @height = max(@height, column.sheet.height())
  @bottom = bottom
  @columns.push(column)
}

// Draws the picture's lines from `top` up to `bottom`. `crop` returns the pixels of part of a tray.
pub fn Plate.draw<E>(
  self,
  strip: Strip,
  top: Line,
  bottom: Line,
  crop: fn(Int, Rect) -> List<u8> fails E,
  padding: Padding = Padding {},
) -> Canvas {
  require top < bottom <= @height
  claim if succeeds {
    result.top == top and result.bottom == bottom and result.width == @width
  }

  claim if succeeds {
    result.padding == padding
      and result.bytes.size
        == padding.start + (bottom - top) * (padding.line + 3 * @width) + padding.end
  }

  claim if succeeds { @is_drawn_on(result, strip) }
  claim if succeeds {
    every column in @columns { column.has_bars(result, strip) }
  }

  // A lone column is the whole picture, so it needn't be copied.
  if @columns is [only] { return only.sheet.draw(strip, top, bottom, crop, padding) }

  var canvas = Canvas.white(top, bottom, @width, padding)
  for at, column in @columns {
    invariant every k in 0..at { @columns[k].is_drawn_on(canvas, strip) }

    end = min(bottom, column.sheet.height())
    if top < end {
      canvas.paste(column.sheet.draw(strip, top, end, crop), column.left)
    }
  }

  canvas
}

// A column has all that's to its right, as far as the next one. Returns none below its end.
pub fn Plate.trace(self, strip: Strip, x: Size, y: Size) -> Traced? {
  claim every k, column in @columns {
    if @is_in_column(k, x) {
      groups = column.sheet.groups
      match result {
        some(traced) => y < groups.count()
          and traced.line == groups.plain_line(strip, y)
          and traced.origin == groups.plain_origin(strip, x - column.left, y)
        none => y >= groups.count()
      }
    }
  }

  column = @columns.last_where(column => column.left <= x) else panic("the first column is at 0")
  column.sheet.groups.trace(strip, x - column.left, y)
}

pub proof fn each_line_is_in_one_group_of_one_column(plate: Plate, line: Line) {
  claim (plate.top <= line < plate.bottom) == any column in plate.columns {
    any y in 0..column.sheet.height() { column.sheet.groups.has(y, line) }
  }

  claim every j in 0..plate.columns.size {
    every k in 0..plate.columns.size {
      every a: Size {
        every b: Size {
          if plate.columns[j].sheet.groups.has(a, line)
              and plate.columns[k].sheet.groups.has(b, line) {
            j == k and a == b
          }
        }
      }
    }
  }

  if plate.columns.first_where(column => column.has(line)) is some(column) {
    each_line_has_one_group(column.sheet.groups, line)
  }
}

// No tray pixel is at two places in a plate. Each place is a column's index, and an x and y in it.
pub proof fn no_pixel_is_in_a_plate_twice(
  plate: Plate,
  strip: Strip,
  a: (Size, Pixels, Line),
  b: (Size, Pixels, Line),
) {
  claim if plate.plain_origin(strip, a.0, a.1, a.2) is :rock(row, point)
      and plate.plain_origin(strip, b.0, b.1, b.2) is :rock(other_row, other_point) {
    a == b or point != other_point or strip.log.rows[row].tray != strip.log.rows[other_row].tray
  } by {
    (first, second) = (plate.columns[a.0].sheet.groups, plate.columns[b.0].sheet.groups)
    shows_one_of_its_own_lines(first, strip, a.2)
    shows_one_of_its_own_lines(second, strip, b.2)
    no_pixel_is_shown_twice(
      strip,
      (a.1 * plate.shrink, first.plain_line(strip, a.2)),
      (b.1 * plate.shrink, second.plain_line(strip, b.2)),
    )
  }
}
