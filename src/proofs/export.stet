// The arithmetic of a file's layout.
part of export

// Gives the offset after the first `lines` of a band, without dividing.
proof fn offset_in_band(layout: Layout, index: Int, lines: Int) {
  require 0 <= index, index * layout.band_lines < layout.plate.height
  require 0 <= lines <= min(layout.band_lines, layout.plate.height - index * layout.band_lines)
  claim {
    above = index * layout.band_lines + lines
    is_ended = lines == layout.band_lines or above == layout.plate.height
    layout.offset_of(above)
      == layout.start.size
        + above * 3 * layout.plate.width
        + if layout.format is :png {
          above * png.line_padding(layout.plate.width)
            + 12 * index
            + (if lines > 0 { 8 } else { 0 })
            + (if is_ended { 4 } else { 0 })
        } else {
          0
        }
  }
}
