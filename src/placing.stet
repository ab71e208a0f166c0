// Follows the log from mark to mark, and gives each length of rock and each loss its depth.
part rules/placing

import ./core_log { CoreLog, Mark, Mistake }
import ./depths { Depth, Exact, Line, Resolution }
import ./geometry { Cut }
import ./route { Leg, Step }

// An unbroken length of rock, or a recorded loss, and the lines that it claims. `row` is an index
// into the log's rows.
pub data Piece { top: Line, bottom: Line, content: Content, row: Int }
  where top < bottom and (content is not :rock(cut) or bottom - top == cut.length())

pub type Content = rock(Cut) | lost(length: Depth, log_line: Int)

// A depth mark.
pub data Marker { line: Line, previous: Previous, row: Int, log_line: Int }

// What comes just before a marker in its tray, apart from blocks. `:core` is rock or a loss.
pub type Previous = nothing | core(end: Line) | marker(line: Line, log_line: Int)

// Both lists are in the order that the core was followed.
pub data Placed { pieces: List<Piece> = [], markers: List<Marker> = [] }

pub fn place(log: CoreLog) -> Placed {
  claim if route.of(log) returns legs {
    succeeds == (every k in 0..legs.size { can_be_placed(legs, k, log.resolution) })
      and if succeeds { are_at_their_depths(result.pieces, legs, log.resolution) }
  }

  claim if succeeds {
    every piece in result.pieces {
      is_logged(piece, log) and has_its_length(piece, log.resolution)
    }
  }

  claim if succeeds { has_all_of(result.pieces, log) }
  claim if succeeds { share_no_pixel(result.pieces, log) }
  claim if succeeds { are_the_markers_of(result.markers, log) }
  claim if succeeds { follow_real_core(result.markers, result.pieces, log) }

  // Rounding never makes a gap or an overlap. Only a marker can.
  claim if succeeds { are_joined(result) }

  legs = route.of(log)
  placed = follow(legs, log)
  spec from = with_length(legs, legs.size)
  prove every leg in legs {
    if has_length(leg.step) {
      any piece in placed.pieces { is_made_from(piece, leg) }
    }
  }

  prove every j in 0..from.size {
    every i in 0..j { not share_a_pixel(placed.pieces[i], placed.pieces[j], log) }
  } by {
    prove from[i] < from[j]
    (above, below) = (legs[from[i]], legs[from[j]])
    prove is_made_from(placed.pieces[i], above) and is_made_from(placed.pieces[j], below)
    route.rock_is_followed_once(above.step, below.step, log.rows[below.row])
  }

  placed
}

fn follow(legs: [Leg], log: CoreLog) -> Placed {
  proved require every j in 0..legs.size {
    every i in 0..j { legs[i].row <= legs[j].row }
  }

  claim succeeds == every k in 0..legs.size { can_be_placed(legs, k, log.resolution) }
  claim if succeeds {
    are_at_their_depths(result.pieces, legs, log.resolution) and are_joined(result)
  }

  claim if succeeds {
    every piece in result.pieces { has_its_length(piece, log.resolution) }
  }

  claim if succeeds { are_markers_on(result.markers, legs, log.resolution) }
  claim if succeeds { follow_real_core(result.markers, result.pieces, log) }

  var placed = Placed {}, cursor: Exact? = none, last_tray: Int? = none, previous = Previous.nothing
  for at, leg in legs {
    invariant cursor == depth_after(legs[..at], log.resolution)
    invariant placed.pieces.size == with_length(legs, at).size
    invariant every i, piece in placed.pieces {
      is_placed(piece, legs, with_length(legs, at)[i], log.resolution)
    }

    invariant if placed.pieces.last() is some(last) {
      is_nearest(last.bottom, cursor)
        or any marker in placed.markers { is_nearest(marker.line, cursor) }
    }

    invariant follow_real_core(placed.markers, placed.pieces, log)
    invariant if previous is :core(end) {
      at > 0
        and last_tray == log.rows.get(legs[at - 1].row)?.tray
        and has_core_ending_at(placed.pieces, end, legs[at - 1].row, log)
    }

    // Trays may be listed in any order, so one can start above the end of the last.
    row = log.rows[leg.row]
    if last_tray != row.tray { previous = :nothing }
    last_tray = row.tray

    match leg.step {
      :mark(Mark { meaning: :skip, .. }) => {}
      :mark(Mark { meaning: :depth(depth), log_line, .. }) => {
        line = depths.line_of(depth, log.resolution)
        placed.markers.push(Marker { line, previous, row: leg.row, log_line })
        previous = :marker(line, log_line)
        cursor = depths.exact(depth, log.resolution)
      }
      :mark(Mark { meaning: :lost(length), log_line, .. }) => {
        (top, bottom) = place_loss(edit cursor, length, log.resolution, log_line)
        placed.pieces.push(Piece { top, bottom, content: :lost(length, log_line), row: leg.row })
        previous = :core(bottom)
      }
      :rock(cut) => {
        (top, bottom) = advance(edit cursor, cut.length() * depths.exact_per_line, row.log_line)
        placed.pieces.push(Piece { top, bottom, content: :rock(cut), row: leg.row })
        previous = :core(bottom)
      }
    }
  }

  placed
}

// Returns the lines of a loss's gap.
fn place_loss(
  edit cursor: Exact?,
  length: Depth,
  resolution: Resolution,
  log_line: Int,
) -> (Line, Line) {
  // The gap can be seen, and is less than a pixel from its recorded length.
  claim if succeeds { result.0 < result.1 }
  claim if succeeds {
    ((result.1 - result.0) * 1000 - length.units * resolution).abs() < 1000
  }

  exact_length = depths.exact(length, resolution)
  if exact_length < depths.exact_per_line {
    fail Mistake { log_line, message: "a loss has to be at least one pixel long" }
  }

  advance(edit cursor, exact_length, log_line)
}

// Moves the cursor down, and returns the lines that it passed. Only the ends are rounded, so
// rounding never builds up into a false gap or overlap at the next marker.
fn advance(edit cursor: Exact?, length: Exact, log_line: Int) -> (Line, Line) {
  top = cursor else fail Mistake { log_line, message: "no depth is given before this core" }
  bottom = Exact.of(top + length) else fail Mistake { log_line, message: "this core is too deep" }
  cursor = bottom
  (depths.nearest_line(top), depths.nearest_line(bottom))
}
