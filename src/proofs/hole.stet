// From the lines that were read to the pixels of a crop.
part of hole

// These are the first `count` lines of the rectangle, and go one after another.
spec fn are_lines_of(lines: [ByteSpan], rect: Rect, header: Header, count: Int) -> Bool {
  size = rect.width() * header.pixel_bytes()
  lines.size == count and every k, line in lines {
    line.at == header.start_of(rect.left, rect.top + k)
      and line.size == size
      and line.to == k * size
  }
}

proof fn lines_make_a_crop(
  crop: [u8],
  stored: [u8],
  lines: [ByteSpan],
  rect: Rect,
  header: Header,
  contents: [u8],
) {
  require are_lines_of(lines, rect, header, rect.height()), header.has_levels(crop, stored)
  require every line in lines { spans.has_span(stored, line, contents) }
  claim is_crop_of(crop, rect, header, contents)

  prove every y in rect.top..rect.bottom {
    every x in rect.left..rect.right {
      header.has_color(contents, Point { x, y }, color_in(crop, rect, Point { x, y }))
    }
  } by {
    line = lines[y - rect.top]
    pixel = (y - rect.top) * rect.width() + x - rect.left
    skipped = (x - rect.left) * header.pixel_bytes()
    prove every channel in 0..3 {
      color_in(crop, rect, Point { x, y })[channel]
        == header.level_at(contents, line.at + skipped, channel)
    } by {
      converted_pixel(crop, stored, pixel, line.to + skipped, header, channel)
    }
  }
}

proof fn converted_pixel(
  crop: [u8],
  stored: [u8],
  pixel: Int,
  at: Int,
  header: Header,
  channel: Int,
) {
  require header.has_levels(crop, stored), 0 <= channel < 3
  require 0 <= pixel < stored.size / header.pixel_bytes(), at == pixel * header.pixel_bytes()
  claim (crop.get(3 * pixel + channel) else 0) == header.level_at(stored, at, channel)
}
