// From a pixel of the strip to the stretch that shows it.
part of strip

proof fn rock_is_in_a_stretch(strip: Strip, x: Size, line: Line, row: Int, point: Point) {
  require strip.plain_origin(x, line) == :rock(row, point)
  claim any stretch in strip.stretches {
    crowding.rock_of(strip.pieces, stretch, row) is some(cut)
      and cut.fits(strip.margin)
      and cut.widened(strip.margin).rect.has(point)
  }

  prove any each in strip.stretches { each.top <= line < each.bottom }

  if strip.stretches.first_where(each => each.top <= line < each.bottom) is some(stretch) {
    prove strip.shown_at(line) == stretches.shown(strip.pieces, stretch)
    prove crowding.rock_of(strip.pieces, stretch, row) is some(cut)
      and cut.fits(strip.margin)
      and cut.widened(strip.margin).rect.has(point)
  }
}
