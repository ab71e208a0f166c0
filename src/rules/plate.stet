// What a plate shows, worked out from its columns.
part of plate

pub spec fn Column.right(self) -> Int { @left + @sheet.width }

pub spec fn Column.has(self, line: Int) -> Bool { @sheet.groups.top <= line < @sheet.groups.bottom }

// Column k starts at the line nearest to k times `length` below the top.
pub spec fn Plate.is_cut_every(self, length: Exact) -> Bool {
  every k, column in @columns { is_nearest(column.sheet.groups.top - @top, k, length) }
}

pub spec fn is_nearest(lines: Int, count: Int, length: Exact) -> Bool {
  opaque
  -500 < 1000 * lines - count * length <= 500
}

pub spec fn Plate.is_in_column(self, k: Int, x: Int) -> Bool {
  @columns.get(k) is some(column)
    and column.left <= x
    and (@columns.get(k + 1) is not some(next) or x < next.left)
}

// Returns where a pixel of column k comes from, with `x` counted from that column's left.
pub spec fn Plate.plain_origin(self, strip: Strip, k: Int, x: Int, y: Int) -> Origin {
  column = @columns.get(k) else return :blank
  if y < column.sheet.height() { column.sheet.groups.plain_origin(strip, x, y) } else { :blank }
}

// Each pixel of each column's strip is what `trace` says that it is.
pub spec fn Plate.is_drawn_on(self, canvas: Canvas, strip: Strip) -> Bool {
  every column in @columns { column.is_drawn_on(canvas, strip) }
}

pub spec fn Column.is_drawn_on(self, canvas: Canvas, strip: Strip) -> Bool {
  every y in canvas.top..min(canvas.bottom, @sheet.height()) {
    every x in @left..@left + kept(strip.width, @sheet.groups.shrink) {
      x < @right()
        and is_color_of(canvas.pixel(x, y), @sheet.groups.plain_origin(strip, x - @left, y), strip)
    }
  }
}

pub spec fn Column.has_bars(self, canvas: Canvas, strip: Strip) -> Bool {
  @sheet.has_bars(canvas, strip, @left, min(canvas.bottom, @sheet.height()))
}
