// Follows the log from mark to mark, and gives each length of rock and each loss its depth.
import ./core_log { CoreLog, Meaning, Mistake, Row }
import ./depths { Depth, Exact, Line, Resolution }
import ./geometry { Cut }

// An unbroken length of rock, or a recorded loss, and the lines that it claims. `row` is an index
// into the log's rows.
pub data Piece { top: Line, bottom: Line, content: Content, row: Int }
  where top < bottom and (content is not :rock(cut) or bottom - top == cut.length())

pub type Content = rock(Cut) | lost(length: Depth, log_line: Int)

// A depth mark. `reached` is where the core before it ended, unless it's the first in its tray.
pub data Marker { line: Line, reached: Line?, log_line: Int }

// Both lists are in the order that the core was followed.
pub data Placed { pieces: List<Piece> = [], markers: List<Marker> = [] }

type Step = rock(Cut) | mark(Meaning, log_line: Int)

// The cut is inside the row, and runs as the row's line says, unless the user approved otherwise.
spec fn follows(cut: Cut, row: Row) -> Bool {
  (cut.direction == row.cut.direction or cut.direction == row.approved)
    and row.cut.rect.covers(cut.rect)
}

// Returns what's in a row, from its top to its bottom.
fn steps(row: Row) -> List<Step> {
  claim every step in result {
    if step is :rock(cut) { follows(cut, row) }
  }

  if row.is_reversed() { reverse_rock(logged_steps(row)) } else { logged_steps(row) }
}

// Turns a row's rock end for end. Marks inside the rock go with it, while those above and below all
// of it stay, since they say where the row starts and ends.
fn reverse_rock(take steps: List<Step>) -> List<Step> {
  first = steps.find_where(step => step is :rock(_)) else return steps
  last = steps.find_last_where(step => step is :rock(_)) else return steps
  List.filled_by(steps.size, i => {
    match steps[if first <= i <= last { first + last - i } else { i }] {
      :rock(cut) => :rock(cut.reversed())
      :mark(meaning, log_line) => :mark(meaning, log_line)
    }
  })
}

fn logged_steps(row: Row) -> List<Step> {
  var steps = List<Step>(), done = 0
  for mark in row.marks.sorted_by(mark => mark.start) {
    if mark.start > done { steps.push(:rock(row.cut.part(done, mark.start))) }
    steps.push(:mark(mark.meaning, mark.log_line))
    done = max(done, mark.end)
  }

  if done < row.cut.length() { steps.push(:rock(row.cut.part(done, row.cut.length()))) }
  steps
}

pub fn place(log: CoreLog) -> Placed {
  claim if succeeds {
    every piece in result.pieces {
      0 <= piece.row < log.rows.size
        and if piece.content is :rock(cut) { follows(cut, log.rows[piece.row]) }
    }
  }

  var placed = Placed {}, cursor: Exact? = none, last_tray: Int? = none
  for index, row in log.rows {
    for step in steps(row) {
      match step {
        :mark(:skip, _) => continue
        :mark(:depth(depth), log_line) => {
          // Trays may be listed in any order, so one can start above the end of the last.
          reached = if last_tray == row.tray { cursor.map(depths.nearest_line) } else { none }
          line = depths.line_of(depth, log.resolution)
          placed.markers.push(Marker { line, reached, log_line })
          cursor = depths.exact(depth, log.resolution)
        }
        :mark(:lost(length), log_line) => {
          (top, bottom) = place_loss(edit cursor, length, log.resolution, log_line)
          placed.pieces.push(Piece { top, bottom, content: :lost(length, log_line), row: index })
        }
        :rock(cut) => {
          (top, bottom) = advance(edit cursor, cut.length() * depths.exact_per_line, row.log_line)
          placed.pieces.push(Piece { top, bottom, content: :rock(cut), row: index })
        }
      }

      last_tray = row.tray
    }
  }

  placed
}

// Returns the lines of a loss's gap.
fn place_loss(
  edit cursor: Exact?,
  length: Depth,
  resolution: Resolution,
  log_line: Int,
) -> (Line, Line) {
  // The gap can be seen, and is less than a pixel from its recorded length.
  claim if succeeds { result.0 < result.1 }
  claim if succeeds {
    ((result.1 - result.0) * 1000 - length.units * resolution).abs() < 1000
  }

  exact_length = depths.exact(length, resolution)
  if exact_length < depths.exact_per_line {
    fail Mistake { log_line, message: "a loss has to be at least one pixel long" }
  }

  advance(edit cursor, exact_length, log_line)
}

// Moves the cursor down, and returns the lines that it passed. Only the ends are rounded, so
// rounding never builds up into a false gap or overlap at the next marker.
fn advance(edit cursor: Exact?, length: Exact, log_line: Int) -> (Line, Line) {
  top = cursor else fail Mistake { log_line, message: "no depth is given before this core" }
  bottom = Exact.of(top + length) else fail Mistake { log_line, message: "this core is too deep" }
  cursor = bottom
  (depths.nearest_line(top), depths.nearest_line(bottom))
}
