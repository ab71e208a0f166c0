// What a shrunk picture shows, worked out a line at a time.
part of groups

pub spec fn Groups.has(self, y: Int, line: Int) -> Bool {
  0 <= y and @top + y * @shrink <= line < min(@top + (y + 1) * @shrink, @bottom)
}

// Returns the line that a group shows.
pub spec fn Groups.plain_line(self, strip: Strip, y: Int) -> Int {
  opaque
  (start, end) = (@top + y * @shrink, min(@top + (y + 1) * @shrink, @bottom))
  strip.first_with(:lost, start, end)
    else strip.first_with(:gap, start, end)
    else strip.first_with(:rock, start, end)
    else start
}

pub spec fn Groups.plain_origin(self, strip: Strip, x: Int, y: Int) -> Origin {
  opaque
  strip.plain_origin(x * @shrink, @plain_line(strip, y))
}

pub spec fn Groups.has_overlap(self, strip: Strip, y: Int) -> Bool {
  opaque
  any line in @top + y * @shrink..min(@top + (y + 1) * @shrink, @bottom) {
    strip.is_claimed_twice(line)
  }
}

// The section has what its groups show.
pub spec fn Groups.has_section(self, strip: Strip, section: Section) -> Bool {
  (section.fill is not :rock(cut, row, left)
      or (0 <= row < strip.log.rows.size
        and (section.bottom - section.top - 1) * @shrink < cut.length()
        and left + cut.breadth() <= strip.width))
    and every y in section.top..section.bottom {
      section.is_overlap == @has_overlap(strip, y) and every x in 0..kept(strip.width, @shrink) {
        @plain_origin(strip, x, y)
          == origin_in(section.fill, x * @shrink, (y - section.top) * @shrink)
      }
    }
}

// Returns the tray pixel that is at some place in a cut, once that has been turned and shrunk.
pub spec fn kept_point(cut: Cut, shrink: Shrink, x: Int, y: Int) -> Point? {
  opaque
  (along, across) = (y * shrink, x * shrink)
  if not (0 <= along < cut.length() and 0 <= across < cut.breadth()) { return none }
  cut.source(along, across)
}
