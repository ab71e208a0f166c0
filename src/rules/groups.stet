// What a shrunk picture shows, worked out a line at a time.
part of groups

pub spec fn Groups.has(self, y: Int, line: Int) -> Bool {
  0 <= y and @top + y * @shrink <= line < min(@top + (y + 1) * @shrink, @bottom)
}

// Returns the line that a group shows.
pub spec fn Groups.plain_line(self, strip: Strip, y: Int) -> Int {
  opaque
  (start, end) = (@top + y * @shrink, min(@top + (y + 1) * @shrink, @bottom))
  strip.first_with(:lost, start, end)
    else strip.first_with(:gap, start, end)
    else strip.first_with(:rock, start, end)
    else start
}

pub spec fn Groups.plain_origin(self, strip: Strip, x: Int, y: Int) -> Origin {
  opaque
  strip.plain_origin(x * @shrink, @plain_line(strip, y))
}
