// Shrinks a range of the strip. Its lines are taken in groups, and each group becomes one line of
// the picture, by showing one of its own. `y` counts the groups from 0.
part proofs/groups, rules/groups

import ./depths { Line }
import ./geometry { Cut, Pixels, Point }
import ./strip {
  Matter, Origin, Section, Strip, each_line_has_a_section, fill_lines, matter_in, origin_in,
}

pub type Shrink = Int where 1 <= it <= 1000

// Each group has `shrink` lines, but the last may be short.
pub data Groups { top: Line, bottom: Line, shrink: Shrink = 1 } where top < bottom

pub fn Groups.count(self) -> Line { (@bottom - @top).ceil_div(@shrink) }

// A group has the lines from its start up to its end.
pub fn Groups.start(self, y: Line) -> Line { @top + y * @shrink }
pub fn Groups.end(self, y: Line) -> Line { min(@top + (y + 1) * @shrink, @bottom) }

// Returns the group that has a line. It's negative for a line above the range.
pub fn Groups.y_of(self, line: Line) -> Int { (line - @top).floor_div(@shrink) }

// Returns how many of a line's first `width` pixels are kept.
pub fn kept(width: Pixels, shrink: Shrink) -> Pixels { width.ceil_div(shrink) }

// Missing core comes before rock, so that it can't be shrunk away.
fn Groups.shown_line(self, strip: Strip, y: Line) -> Line {
  require y < @count()
  claim result == @plain_line(strip, y)

  (start, end) = (@start(y), @end(y))
  first_line_with(strip, :lost, start, end)
    else first_line_with(strip, :gap, start, end)
    else first_line_with(strip, :rock, start, end)
    else start
}

fn first_line_with(strip: Strip, matter: Matter, top: Line, bottom: Line) -> Line? {
  proved require matter is not :nothing
  claim result == strip.first_with(matter, top, bottom)

  sections = strip.sections(top, bottom)
  for at, section in sections {
    invariant if at > 0 {
      every line in top..sections[at - 1].bottom { strip.matter_at(line) != matter }
    }

    prove strip.matter_at(section.top) == matter_in(section.fill)
    if matter_in(section.fill) == matter { return section.top }
  }

  none
}

fn has_any_overlap(strip: Strip, top: Line, bottom: Line) -> Bool {
  claim result == any line in top..bottom { strip.is_claimed_twice(line) }

  sections = strip.sections(top, bottom)
  proof each_line_has_a_section(sections)
  prove every section in sections { section.is_overlap == strip.is_claimed_twice(section.top) }
  sections.any(section => section.is_overlap)
}

// However much it's shrunk, a group with any loss or gap shows that across the whole strip.
pub proof fn missing_core_never_vanishes(
  groups: Groups,
  strip: Strip,
  x: Size,
  y: Size,
  line: Line,
) {
  claim if groups.has(y, line) and strip.is_missing(line) and x < kept(strip.width, groups.shrink) {
    groups.plain_origin(strip, x, y) is :lost(_) | :gap
  } by {
    prove strip.matter_at(line) is :lost | :gap
    prove strip.matter_at(groups.plain_line(strip, y)) is :lost | :gap
  }
}

pub proof fn shrinking_by_one_changes_nothing(groups: Groups, strip: Strip, x: Size, y: Size) {
  claim if groups.shrink == 1 {
    groups.plain_origin(strip, x, y) == strip.plain_origin(x, groups.top + y)
  }
}

// Returns what to draw for the groups from `top` up to `bottom`. These sections count in groups,
// but their rock is still at full size. Groups above or below all that's logged have none.
pub fn Groups.sections(self, strip: Strip, top: Line, bottom: Line) -> List<Section> {
  require bottom <= @count()
  claim fill_lines(result, max(top, @logged(strip).0), min(bottom, @logged(strip).1))
  claim every section in result { @has_section(strip, section) }

  (first, end) = @logged(strip)
  var sections = List<Section>(), y = max(top, first)
  while y < min(bottom, end) {
    // The groups above `y` have their sections.
    invariant fill_lines(sections, max(top, first), y)
    invariant max(top, first) <= y <= max(max(top, first), min(bottom, end))

    section = @section_from(strip, y, min(bottom, end))
    y = section.bottom
    sections.push(section)
  }

  sections
}

// Returns the first group that has a line of the strip, and the one after the last.
pub fn Groups.logged(self, strip: Strip) -> (Int, Int) {
  (top, bottom) = (max(@top, strip.top()), min(@bottom, strip.bottom()))
  if top < bottom { (@y_of(top), @y_of(bottom - 1) + 1) } else { (0, 0) }
}

// Whole groups that lie in one of the strip's sections each show their first line, so they can be
// drawn together. Any other group is drawn alone.
fn Groups.section_from(self, strip: Strip, y: Line, limit: Line) -> Section {
  require y < limit <= @count()
  claim result.top == y and result.bottom <= limit and @has_section(strip, result)

  start = @start(y)
  if strip.first_section(start, @end(limit - 1)) is some(first)
      and first.top == start
      and first.bottom - start >= @shrink {
    whole = Section { ..first, top: y, bottom: y + (first.bottom - start) / @shrink }
    proof whole_groups_show_their_section(self, strip, first, whole)
    return whole
  }

  @lone_section(strip, y)
}

fn Groups.lone_section(self, strip: Strip, y: Line) -> Section {
  claim result.top == y and result.bottom == y + 1 and @has_section(strip, result)

  line = @shown_line(strip, y)
  is_overlap = has_any_overlap(strip, @start(y), @end(y))
  Section { top: y, bottom: y + 1, fill: strip.sections(line, line + 1)[0].fill, is_overlap }
}

// The full-size pixel that a picture shows at some place: its line, and where it comes from.
pub data Traced { line: Line, origin: Origin }

// Returns none below the last group.
pub fn Groups.trace(self, strip: Strip, x: Size, y: Size) -> Traced? {
  claim (result is none) == (y >= @count())
  claim if result is some(traced) {
    traced.line == @plain_line(strip, y) and traced.origin == @plain_origin(strip, x, y)
  }

  if y >= @count() { return none }
  line = @shown_line(strip, y)
  is_in_strip = x < kept(strip.width, @shrink)
  Traced { line, origin: if is_in_strip { strip.origin(x * @shrink, line) } else { :blank } }
}
