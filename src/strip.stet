// A hole's whole strip: what is shown at each depth, and where it comes from.
import ./core_log { CoreLog, Mistake }
import ./depths { Depth, Line }
import ./geometry { Cut, Pixels, Point }
import ./placing { Marker, Piece }
import ./stretches { Stretch }

// The stretches follow each other with no break, and there's at least one.
pub type Strip {
  pub readonly log: CoreLog,
  pub readonly pieces: List<Piece>,
  pub readonly markers: List<Marker>,
  pub readonly stretches: List<Stretch>,
  pub readonly width: Pixels,
}

// What to draw on some lines. Drawing and tracing both start from these, so that they agree.
pub data Section { top: Line, bottom: Line, fill: Fill, is_overlap: Bool }

// Rock starts `left` pixels from the strip's left side, so that a narrow row is centered.
pub type Fill = rock(cut: Cut, row: Int, left: Pixels) | lost(log_line: Int) | gap

pub fn Strip.new(take log: CoreLog) -> Strip {
  placed = placing.place(log)
  if placed.pieces.is_empty() {
    fail Mistake { log_line: log.rows[0].log_line, message: "every row is skipped from end to end" }
  }

  stretches = stretches.divide(placed.pieces, placed.markers.map(marker => marker.line))
  width = log.rows.map(row => row.cut.breadth()).max() else panic("a log has a row")
  Strip { log, pieces: placed.pieces, markers: placed.markers, stretches, width }
}

pub fn Strip.top(self) -> Line { @stretches[0].top }
pub fn Strip.bottom(self) -> Line { @stretches[@stretches.size - 1].bottom }

pub fn Strip.line_at(self, depth: Depth?) -> Line? { depths.line_of(try depth, @log.resolution) }

// Returns the stretches that have any of the lines from `top` up to `bottom`.
pub fn Strip.stretches_in(self, top: Int, bottom: Int) -> [Stretch] {
  require top < bottom

  first = @stretches.partition_point(stretch => stretch.bottom <= top)
  end = @stretches.partition_point(stretch => stretch.top < bottom)
  @stretches[first..end]
}

// Lines above or below all that's logged have no section.
pub fn Strip.sections(self, top: Int, bottom: Int) -> List<Section> {
  @stretches_in(top, bottom).map(stretch => {
    first = max(top, stretch.top)
    end = min(bottom, stretch.bottom)
    fill = @fill(stretch, first, end)
    Section { top: first, bottom: end, fill, is_overlap: stretch.is_overlap() }
  })
}

// Where a pixel of the strip comes from. `:blank` is above, below or beside the core.
pub type Origin = rock(row: Int, point: Point) | lost(log_line: Int) | gap | blank

pub fn Strip.origin(self, x: Size, line: Line) -> Origin {
  sections = @sections(line, line + 1)
  if x >= @width or sections.is_empty() { return :blank }
  match sections[0].fill {
    :rock(cut, row, left) if left <= x < left + cut.breadth() => :rock(row, cut.source(0, x - left))
    :rock(_, _, _) => :blank
    :lost(log_line) => :lost(log_line)
    :gap => :gap
  }
}

fn Strip.fill(self, stretch: Stretch, top: Line, bottom: Line) -> Fill {
  piece = @pieces[stretches.shown(@pieces, stretch) else return :gap]
  match piece.content {
    :lost(_, log_line) => :lost(log_line)
    :rock(cut) => {
      :rock(cut.part(top - piece.top, bottom - piece.top), piece.row, (@width - cut.breadth()) / 2)
    }
  }
}
