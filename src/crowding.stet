// Refuses a margin that would put a tray pixel in the strip twice, as where two rows lie close.
import ./core_log { CoreLog, Mistake }
import ./geometry { Cut, Margin }
import ./placing { Piece }
import ./stretches { Stretch, lists_its_claimants, shown }

// With the margin, two rows of a tray would show the same pixel.
pub spec fn is_crowded(
  log: CoreLog,
  pieces: [Piece],
  stretches: [Stretch],
  margin: Margin,
) -> Bool {
  any j in 0..log.rows.size {
    any i in 0..j {
      log.rows[i].tray == log.rows[j].tray and show_one_pixel(pieces, stretches, i, j, margin)
    }
  }
}

pub spec fn show_one_pixel(
  pieces: [Piece],
  stretches: [Stretch],
  first_row: Int,
  second_row: Int,
  margin: Margin,
) -> Bool {
  opaque
  any one in stretches {
    any other in stretches {
      rock_of(pieces, one, first_row) is some(a)
        and rock_of(pieces, other, second_row) is some(b)
        and a.fits(margin)
        and b.fits(margin)
        and a.widened(margin).rect.overlaps(b.widened(margin).rect)
    }
  }
}

pub spec fn rock_of(pieces: [Piece], stretch: Stretch, row: Int) -> Cut? {
  if lists_its_claimants(stretch, pieces) { shown_cut(pieces, stretch, row) } else { none }
}

// Only what's shown counts, so rows may be closer at a block, or where an overlap hides one.
pub fn refuse(log: CoreLog, pieces: [Piece], stretches: [Stretch], margin: Margin) {
  proved require every stretch in stretches { lists_its_claimants(stretch, pieces) }
  proved require every piece in pieces { placing.is_logged(piece, log) }
  proved require every row in log.rows { row.cut.fits(margin) }
  claim fails == is_crowded(log, pieces, stretches, margin)

  for j, row in log.rows {
    invariant every later in 0..j {
      every k in 0..later {
        log.rows[k].tray != log.rows[later].tray
          or not show_one_pixel(pieces, stretches, k, later, margin)
      }
    }

    for i in reverse 0..j {
      invariant every k in i..j { not show_one_pixel(pieces, stretches, k, j, margin) }

      proof only_rows_that_meet_share(log, pieces, stretches, i, j, margin)
      earlier = log.rows[i]
      if earlier.tray != row.tray { break }
      if meet(earlier.cut, row.cut, margin) and shown_rock_meets(pieces, stretches, i, j, margin) {
        message =
          "with --margin {margin}, row {row.name} would share pixels with row {earlier.name}"
        fail Mistake { log_line: row.log_line, message }
      }
    }
  }
}

fn shown_rock_meets(
  pieces: [Piece],
  stretches: [Stretch],
  first_row: Int,
  second_row: Int,
  margin: Margin,
) -> Bool {
  proved require every stretch in stretches { lists_its_claimants(stretch, pieces) }
  claim result == show_one_pixel(pieces, stretches, first_row, second_row, margin)

  first = stretches.filter_map(stretch => shown_cut(pieces, stretch, first_row))
  second = stretches.filter_map(stretch => shown_cut(pieces, stretch, second_row))
  first.any(a => second.any(b => meet(a, b, margin)))
}

// Returns the rock that a stretch shows, if that's from this row.
fn shown_cut(pieces: [Piece], stretch: Stretch, row: Int) -> Cut? {
  piece = pieces[try shown(pieces, stretch)]
  :rock(cut) = piece.content else return none
  if piece.row != row { return none }
  cut.part(stretch.top - piece.top, stretch.bottom - piece.top)
}

fn meet(a: Cut, b: Cut, margin: Margin) -> Bool {
  a.widened(margin).rect.overlaps(b.widened(margin).rect)
}

proof fn only_rows_that_meet_share(
  log: CoreLog,
  pieces: [Piece],
  stretches: [Stretch],
  i: Int,
  j: Int,
  margin: Margin,
) {
  require 0 <= i < j < log.rows.size, log.rows[i].cut.fits(margin), log.rows[j].cut.fits(margin)
  require every piece in pieces { placing.is_logged(piece, log) }
  claim if show_one_pixel(pieces, stretches, i, j, margin) {
    meet(log.rows[i].cut, log.rows[j].cut, margin)
  }
}
