// What a strip shows, worked out from its pieces alone, a line at a time.
part of strip

pub spec fn has_line(piece: Piece, line: Int) -> Bool { piece.top <= line < piece.bottom }

pub spec fn Strip.is_claimed_twice(self, line: Int) -> Bool {
  any j in 0..@pieces.size {
    has_line(@pieces[j], line) and any i in 0..j { has_line(@pieces[i], line) }
  }
}

// A recorded loss has the line, or it's within the strip and nothing has it.
pub spec fn Strip.is_missing(self, line: Int) -> Bool {
  (any piece in @pieces { has_line(piece, line) and piece.content is :lost(_, _) })
    or (@top() <= line < @bottom() and every piece in @pieces { not has_line(piece, line) })
}

// The strip has the line, and the core before some marker ran past that marker and over it.
pub spec fn Strip.is_overrun(self, line: Int) -> Bool {
  @top() <= line < @bottom() and any marker in @markers { runs_over(marker, line) }
}

pub spec fn runs_over(marker: Marker, line: Int) -> Bool {
  marker.previous is :core(end) and marker.line <= line < end
}

// The strip has the line, and some marker goes back over it from the marker just before.
pub spec fn Strip.is_out_of_order(self, line: Int) -> Bool {
  @top() <= line < @bottom() and any marker in @markers { goes_back_over(marker, line) }
}

pub spec fn goes_back_over(marker: Marker, line: Int) -> Bool {
  marker.previous is :marker(deeper, _) and marker.line <= line < deeper
}

// There's a marker at `line`, and rock or a loss of its tray, in its row or an earlier one, ends
// below it at `end`.
pub spec fn Strip.runs_past(self, line: Int, end: Int) -> Bool {
  line < end and any marker in @markers {
    marker.line == line and placing.has_core_ending_at(@pieces, end, marker.row, @log)
  }
}

// The line is between the shallowest and the deepest depth of the tray's rock, losses and markers.
pub spec fn Strip.is_in_span(self, tray: Int, line: Int) -> Bool {
  starts_by(@log, tray, @pieces, @markers, line) and ends_below(@log, tray, @pieces, @markers, line)
}

pub spec fn starts_by(
  log: CoreLog,
  tray: Int,
  pieces: [Piece],
  markers: [Marker],
  line: Int,
) -> Bool {
  (any piece in pieces { log.rows.get(piece.row)?.tray == tray and piece.top <= line })
    or any marker in markers {
      log.rows.get(marker.row)?.tray == tray and marker.line <= line
    }
}

pub spec fn ends_below(
  log: CoreLog,
  tray: Int,
  pieces: [Piece],
  markers: [Marker],
  line: Int,
) -> Bool {
  (any piece in pieces {
    log.rows.get(piece.row)?.tray == tray and line < piece.bottom
  })
    or any marker in markers {
      log.rows.get(marker.row)?.tray == tray and line < marker.line
    }
}

pub spec fn Strip.is_shared_by(self, first: Int, second: Int, line: Int) -> Bool {
  0 <= first < second < @log.trays.size and @is_in_span(first, line) and @is_in_span(second, line)
}

pub spec fn Strip.is_in_two_trays(self, line: Int) -> Bool {
  any second in 0..@log.trays.size {
    any first in 0..second { @is_shared_by(first, second, line) }
  }
}

// Returns the index of a loss that has the line, or else of the first rock that does.
pub spec fn Strip.shown_at(self, line: Int) -> Int? {
  @pieces.find_where(piece => has_line(piece, line) and piece.content is :lost(_, _))
    else @pieces.find_where(piece => has_line(piece, line))
}

pub spec fn Strip.matter_at(self, line: Int) -> Matter {
  opaque
  if not @top() <= line < @bottom() { return :nothing }
  index = @shown_at(line) else return :gap
  if @pieces[index].content is :lost(_, _) { :lost } else { :rock }
}

// Returns the first line from `top` up to `bottom` that has this matter.
pub spec fn Strip.first_with(self, matter: Matter, top: Int, bottom: Int) -> Int? {
  claim if result is some(line) { top <= line < bottom and @matter_at(line) == matter }
  claim every line in top..(result else bottom) { @matter_at(line) != matter }
  decreases bottom - top

  if top >= bottom { return none }
  if @matter_at(top) == matter { top } else { @first_with(matter, top + 1, bottom) }
}

pub spec fn Strip.plain_origin(self, x: Int, line: Int) -> Origin {
  opaque
  if not (0 <= x < @width and @top() <= line < @bottom()) { return :blank }
  index = @shown_at(line) else return :gap
  piece = @pieces[index]
  match piece.content {
    :lost(_, log_line) => :lost(log_line)
    :rock(logged) => {
      cut = logged.widened(@margin)
      across = x - (@width - cut.breadth()) / 2
      if 0 <= across < cut.breadth() {
        :rock(piece.row, cut.source(line - piece.top, across))
      } else {
        :blank
      }
    }
  }
}

// All that has a depth is the same in both strips.
pub spec fn Strip.has_depths_of(self, other: Strip) -> Bool {
  @log == other.log
    and @pieces == other.pieces
    and @markers == other.markers
    and @stretches == other.stretches
}

// The sections have each line from `top` up to `bottom`, once and in order.
pub spec fn fill_lines(sections: [Section], top: Int, bottom: Int) -> Bool {
  if top >= bottom { return sections.is_empty() }
  sections.size > 0
    and sections[0].top == top
    and sections[sections.size - 1].bottom == bottom
    and (every section in sections { top <= section.top and section.bottom <= bottom })
    and every k in 1..sections.size { sections[k - 1].bottom == sections[k].top }
}

pub spec fn Strip.has_section(self, section: Section) -> Bool {
  @has_fill(section.fill, section.top, section.bottom)
    and every line in section.top..section.bottom { section.is_overlap == @is_claimed_twice(line) }
}

// The fill has what the strip shows on these lines.
pub spec fn Strip.has_fill(self, fill: Fill, top: Line, bottom: Line) -> Bool {
  (fill is not :rock(cut, row, left)
      or (0 <= row < @log.rows.size
        and cut.length() == bottom - top
        and left + cut.breadth() <= @width))
    and every line in top..bottom {
      @matter_at(line) == matter_in(fill)
        and every x in 0..@width { @plain_origin(x, line) == origin_in(fill, x, line - top) }
    }
}

pub spec fn origin_in(fill: Fill, x: Int, along: Int) -> Origin {
  match fill {
    :rock(cut, row, left) => if 0 <= x - left < cut.breadth() and 0 <= along < cut.length() {
      :rock(row, cut.source(along, x - left))
    } else {
      :blank
    }
    :lost(log_line) => :lost(log_line)
    :gap => :gap
  }
}
