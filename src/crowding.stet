// Refuses a margin that would put a tray pixel in the strip twice, as where two rows lie close.
import ./core_log { CoreLog, Mistake }
import ./geometry { Cut, Margin }
import ./placing { Piece }
import ./stretches { Stretch, shown }

// Only what's shown counts, so rows may be closer at a block, or where an overlap hides one.
pub fn refuse(log: CoreLog, pieces: [Piece], stretches: [Stretch], margin: Margin) {
  for j, row in log.rows {
    for i in reverse 0..j {
      earlier = log.rows[i]
      if earlier.tray != row.tray { break }
      if meet(earlier.cut, row.cut, margin) and shown_rock_meets(pieces, stretches, i, j, margin) {
        message =
          "with --margin {margin}, row {row.name} would share pixels with row {earlier.name}"
        fail Mistake { log_line: row.log_line, message }
      }
    }
  }
}

fn shown_rock_meets(
  pieces: [Piece],
  stretches: [Stretch],
  first_row: Int,
  second_row: Int,
  margin: Margin,
) -> Bool {
  first = stretches.filter_map(stretch => shown_cut(pieces, stretch, first_row))
  second = stretches.filter_map(stretch => shown_cut(pieces, stretch, second_row))
  first.any(a => second.any(b => meet(a, b, margin)))
}

// Returns the rock that a stretch shows, if that's from this row.
fn shown_cut(pieces: [Piece], stretch: Stretch, row: Int) -> Cut? {
  piece = pieces[try shown(pieces, stretch)]
  :rock(cut) = piece.content else return none
  if piece.row != row { return none }
  cut.part(stretch.top - piece.top, stretch.bottom - piece.top)
}

fn meet(a: Cut, b: Cut, margin: Margin) -> Bool {
  a.widened(margin).rect.overlaps(b.widened(margin).rect)
}
