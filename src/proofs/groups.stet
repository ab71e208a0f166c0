// From the strip's sections to what its groups show.
part of groups

proof fn whole_groups_show_their_section(
  groups: Groups,
  strip: Strip,
  full: Section,
  shrunk: Section,
) {
  require strip.has_section(full), shrunk.fill == full.fill, shrunk.is_overlap == full.is_overlap
  require full.top == groups.top + shrunk.top * groups.shrink
  require groups.top + shrunk.bottom * groups.shrink <= full.bottom <= groups.bottom
  claim groups.has_section(strip, shrunk)

  prove every y in shrunk.top..shrunk.bottom {
    groups.plain_line(strip, y) == groups.top + y * groups.shrink
      and groups.has_overlap(strip, y) == full.is_overlap
  } by {
    whole_group_shows_its_first_line(groups, strip, full, y)
  }
}

proof fn whole_group_shows_its_first_line(groups: Groups, strip: Strip, full: Section, y: Int) {
  require strip.has_section(full), full.top <= groups.top + y * groups.shrink
  require groups.top + (y + 1) * groups.shrink <= full.bottom <= groups.bottom
  claim groups.plain_line(strip, y) == groups.top + y * groups.shrink
  claim groups.has_overlap(strip, y) == full.is_overlap
}

pub proof fn each_line_has_one_group(groups: Groups, line: Line) {
  require groups.top <= line < groups.bottom
  claim groups.has(groups.y_of(line), line) and groups.y_of(line) < groups.count()
  claim every y: Size {
    if groups.has(y, line) { y == groups.y_of(line) }
  }
}

pub proof fn shows_one_of_its_own_lines(groups: Groups, strip: Strip, y: Line) {
  require y < groups.count()
  claim groups.has(y, groups.plain_line(strip, y))
}
