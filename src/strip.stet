// A hole's whole strip: what is shown at each depth, and where it comes from.
part proofs/strip, rules/strip

import ./core_log { CoreLog, Mistake }
import ./crowding
import ./depths { Depth, Line }
import ./geometry { Cut, Margin, Pixels, Point }
import ./placing { Marker, Piece }
import ./stretches { Stretch }

// The pieces are as the log has them. Their rock is shown with the margin, which `width` includes.
pub type Strip {
  pub readonly log: CoreLog,
  pub readonly pieces: List<Piece>,
  pub readonly markers: List<Marker>,
  pub readonly stretches: List<Stretch>,
  pub readonly margin: Margin,
  pub readonly width: Pixels,
}
  claim every piece in @pieces { placing.is_logged(piece, @log) }
  claim placing.share_no_pixel(@pieces, @log), placing.follow_real_core(@markers, @pieces, @log)
  claim @margin == 0 or not crowding.is_crowded(@log, @pieces, @stretches, @margin)
  claim @stretches.size > 0, stretches.span(@stretches, @pieces)
  claim every marker in @markers {
    @stretches[0].top <= marker.line <= @stretches[@stretches.size - 1].bottom
  }
  claim every stretch in @stretches { stretches.lists_its_claimants(stretch, @pieces) }
  claim every row in @log.rows {
    row.cut.fits(@margin) and row.cut.breadth() + 2 * @margin <= @width
  }

// What to draw on some lines. Drawing and tracing both start from these, so that they agree.
pub data Section { top: Line, bottom: Line, fill: Fill, is_overlap: Bool } where top < bottom

// Rock starts `left` pixels from the strip's left side, so that a narrow row is centered.
pub type Fill = rock(cut: Cut, row: Int, left: Pixels) | lost(log_line: Int) | gap

// What kind of line it is. There's `:nothing` above or below all that's logged.
pub type Matter = lost | gap | rock | nothing

pub fn matter_in(fill: Fill) -> Matter {
  match fill {
    :rock(_, _, _) => :rock
    :lost(_) => :lost
    :gap => :gap
  }
}

pub fn Strip.new(take log: CoreLog, margin: Margin = 0) -> Strip {
  require every row in log.rows { row.cut.fits(margin) }
  claim if succeeds {
    result.log == log
      and result.margin == margin
      and result.pieces == placing.place(log).pieces
      and result.markers == placing.place(log).markers
  }

  claim if succeeds {
    result.stretches == stretches.divide(result.pieces, result.markers.map(marker => marker.line))
      and log.rows.map(row => row.cut.breadth()).max() == result.width - 2 * margin
  }

  placed = placing.place(log)
  if placed.pieces.is_empty() {
    fail Mistake { log_line: log.rows[0].log_line, message: "every row is skipped from end to end" }
  }

  stretches = stretches.divide(placed.pieces, placed.markers.map(marker => marker.line))
  if margin > 0 { crowding.refuse(log, placed.pieces, stretches, margin) }

  widest = log.rows.map(row => row.cut.breadth()).max() else panic("a log has a row")
  Strip {
    log,
    pieces: placed.pieces,
    markers: placed.markers,
    stretches,
    margin,
    width: widest + 2 * margin,
  }
}

pub fn Strip.top(self) -> Line { @stretches[0].top }
pub fn Strip.bottom(self) -> Line { @stretches[@stretches.size - 1].bottom }

pub fn Strip.line_at(self, depth: Depth?) -> Line? { depths.line_of(try depth, @log.resolution) }

// Returns the stretches that have any of the lines from `top` up to `bottom`.
pub fn Strip.stretches_in(self, top: Int, bottom: Int) -> [Stretch] {
  require top < bottom
  claim every stretch in result {
    @stretches.has(stretch) and stretch.top < bottom and top < stretch.bottom
  }

  claim every k in 1..result.size { result[k - 1].bottom == result[k].top }
  claim if top < @bottom() and @top() < bottom {
    result.size > 0
      and result[0].top <= max(top, @top())
      and min(bottom, @bottom()) <= result[result.size - 1].bottom
  }

  first = @stretches.partition_point(stretch => stretch.bottom <= top)
  end = @stretches.partition_point(stretch => stretch.top < bottom)
  @stretches[first..end]
}

// Lines above or below all that's logged have no section.
pub fn Strip.sections(self, top: Int, bottom: Int) -> List<Section> {
  claim fill_lines(result, max(top, @top()), min(bottom, @bottom()))
  claim every section in result { @has_section(section) }

  inside = @stretches_in(top, bottom)
  prove every stretch in inside { @top() <= stretch.top and stretch.bottom <= @bottom() }
  prove if inside.size > 0 { top < @bottom() and @top() < bottom }
  inside.map(stretch => @section(stretch, max(top, stretch.top), min(bottom, stretch.bottom)))
}

// Returns the first of those sections, without working out the rest.
pub fn Strip.first_section(self, top: Line, bottom: Line) -> Section? {
  claim if result is some(section) { section.bottom <= bottom and @has_section(section) }

  stretch = try @stretches_in(top, bottom).first()
  @section(stretch, max(top, stretch.top), min(bottom, stretch.bottom))
}

pub proof fn each_line_has_a_section(sections: [Section]) {
  require every k in 1..sections.size { sections[k - 1].bottom == sections[k].top }
  claim if sections.size > 0 {
    every line in sections[0].top..sections[sections.size - 1].bottom {
      any section in sections { section.top <= line < section.bottom }
    }
  }

  if sections.size > 1 { each_line_has_a_section(sections[1..]) }
}

fn Strip.section(self, stretch: Stretch, top: Line, bottom: Line) -> Section {
  proved require @stretches.has(stretch), stretch.top <= top < bottom <= stretch.bottom
  claim result.top == top and result.bottom == bottom and @has_section(result)

  proof overlap_is_claimed_twice(self, stretch)
  Section { top, bottom, fill: @fill(stretch, top, bottom), is_overlap: stretch.is_overlap() }
}

pub proof fn overlap_is_claimed_twice(strip: Strip, stretch: Stretch) {
  require strip.stretches.has(stretch)
  claim every line in stretch.top..stretch.bottom {
    strip.is_claimed_twice(line) == (stretch.claimants.size > 1)
  } by {
    if stretch.claimants.size > 1 {
      prove has_line(strip.pieces[stretch.claimants[0]], line)
      prove has_line(strip.pieces[stretch.claimants[1]], line)
    }
  }
}

// Where a pixel of the strip comes from. `:blank` is above, below or beside the core.
pub type Origin = rock(row: Int, point: Point) | lost(log_line: Int) | gap | blank

pub fn Strip.origin(self, x: Size, line: Line) -> Origin {
  claim result == @plain_origin(x, line)

  sections = @sections(line, line + 1)
  if x >= @width or sections.is_empty() { return :blank }
  match sections[0].fill {
    :rock(cut, row, left) if left <= x < left + cut.breadth() => :rock(row, cut.source(0, x - left))
    :rock(_, _, _) => :blank
    :lost(log_line) => :lost(log_line)
    :gap => :gap
  }
}

// No tray pixel is at two places in the strip.
pub proof fn no_pixel_is_shown_twice(strip: Strip, a: (Size, Line), b: (Size, Line)) {
  claim if strip.plain_origin(a.0, a.1) is :rock(row, point)
      and strip.plain_origin(b.0, b.1) is :rock(other_row, other_point) {
    a == b or point != other_point or strip.log.rows[row].tray != strip.log.rows[other_row].tray
  }

  if strip.plain_origin(a.0, a.1) is :rock(row, point)
      and strip.plain_origin(b.0, b.1) is :rock(other_row, other_point)
      and point == other_point {
    rock_is_in_a_stretch(strip, a.0, a.1, row, point)
    rock_is_in_a_stretch(strip, b.0, b.1, other_row, point)
    prove if row == other_row { a == b }
    prove crowding.show_one_pixel(
      strip.pieces,
      strip.stretches,
      min(row, other_row),
      max(row, other_row),
      strip.margin,
    )
  }
}

pub proof fn a_margin_changes_no_depth(log: CoreLog, margin: Margin) {
  require every row in log.rows { row.cut.fits(margin) }
  claim if Strip(log) returns tight and Strip(log, margin) returns wide {
    wide.has_depths_of(tight) and wide.width == tight.width + 2 * margin
  }
}

// Each pixel of rock, of a loss or of a gap stays on its line.
pub proof fn a_margin_only_moves_pixels_right(log: CoreLog, margin: Margin, x: Size, line: Line) {
  require every row in log.rows { row.cut.fits(margin) }
  claim if Strip(log) returns tight and Strip(log, margin) returns wide {
    tight.plain_origin(x, line) is :blank
      or wide.plain_origin(x + margin, line) == tight.plain_origin(x, line)
  }

  a_margin_changes_no_depth(log, margin)
}

// A loss has the strip's whole width on every one of its lines, whatever else claims them.
pub proof fn no_rock_is_shown_in_a_loss(strip: Strip, piece: Piece, x: Size, line: Line) {
  claim if strip.pieces.has(piece)
      and piece.content is :lost(_, _)
      and has_line(piece, line)
      and x < strip.width {
    strip.plain_origin(x, line) is :lost(_)
  }
}

fn Strip.fill(self, stretch: Stretch, top: Line, bottom: Line) -> Fill {
  proved require @stretches.has(stretch), stretch.top <= top < bottom <= stretch.bottom
  claim @has_fill(result, top, bottom)

  prove every line in top..bottom { @shown_at(line) == stretches.shown(@pieces, stretch) }
  piece = @pieces[stretches.shown(@pieces, stretch) else return :gap]
  match piece.content {
    :lost(_, log_line) => :lost(log_line)
    :rock(logged) => {
      cut = logged.widened(@margin)
      :rock(cut.part(top - piece.top, bottom - piece.top), piece.row, (@width - cut.breadth()) / 2)
    }
  }
}
