// What a plate shows, worked out from its columns.
part of plate

pub spec fn Column.right(self) -> Int { @left + @sheet.width }

// Each pixel of each column's strip is what `trace` says that it is.
pub spec fn Plate.is_drawn_on(self, canvas: Canvas, strip: Strip) -> Bool {
  every column in @columns { column.is_drawn_on(canvas, strip) }
}

pub spec fn Column.is_drawn_on(self, canvas: Canvas, strip: Strip) -> Bool {
  every y in canvas.top..min(canvas.bottom, @sheet.height()) {
    every x in @left..@left + kept(strip.width, @sheet.groups.shrink) {
      x < @right()
        and is_color_of(canvas.pixel(x, y), @sheet.groups.plain_origin(strip, x - @left, y), strip)
    }
  }
}

pub spec fn Column.has_bars(self, canvas: Canvas, strip: Strip) -> Bool {
  @sheet.has_bars(canvas, strip, @left, min(canvas.bottom, @sheet.height()))
}
