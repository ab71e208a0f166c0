// What the claims of `place` mean. The depths are worked out here without the code's helpers.
part of placing

// Returns the depth that some legs lead to, in thousandths of a line: that of the last marker, plus
// all the rock and losses since.
pub spec fn depth_after(legs: [Leg], resolution: Resolution) -> Int? {
  leg = legs.last() else return none
  if leg.step is :mark(mark) and mark.meaning is :depth(depth) { return depth.units * resolution }
  above = depth_after(legs[..legs.size - 1], resolution) else return none
  above + length_of(leg.step, resolution)
}

pub spec fn length_of(step: Step, resolution: Resolution) -> Int {
  match step {
    :rock(cut) => 1000 * cut.length()
    :mark(mark) => if mark.meaning is :lost(length) { length.units * resolution } else { 0 }
  }
}

pub spec fn has_length(step: Step) -> Bool { step is not :mark(mark) or mark.meaning is :lost(_) }

// Returns the indexes of those of the first `count` legs that have a length.
pub spec fn with_length(legs: [Leg], count: Int) -> [Int] {
  require 0 <= count <= legs.size

  range_list(0, count).filter(k => has_length(legs[k].step))
}

pub spec fn is_nearest(line: Int, depth: Int?) -> Bool {
  depth is some(exact) and -500 < 1000 * line - exact <= 500
}

pub spec fn is_made_from(piece: Piece, leg: Leg) -> Bool {
  piece.row == leg.row and match leg.step {
    :rock(cut) => piece.content == :rock(cut)
    :mark(mark) => mark.meaning is :lost(length) and piece.content == :lost(length, mark.log_line)
  }
}

// There's a piece for each leg that has a length, and its ends are the lines nearest to that leg's.
pub spec fn are_at_their_depths(pieces: [Piece], legs: [Leg], resolution: Resolution) -> Bool {
  placed = with_length(legs, legs.size)
  pieces.size == placed.size
    and every i, piece in pieces { is_placed(piece, legs, placed[i], resolution) }
}

pub spec fn is_placed(piece: Piece, legs: [Leg], k: Int, resolution: Resolution) -> Bool {
  0 <= k < legs.size
    and is_made_from(piece, legs[k])
    and is_nearest(piece.top, depth_after(legs[..k], resolution))
    and is_nearest(piece.bottom, depth_after(legs[..k + 1], resolution))
}

// A loss's gap is less than a pixel from its recorded length.
pub spec fn has_its_length(piece: Piece, resolution: Resolution) -> Bool {
  piece.content is not :lost(length, _)
    or ((piece.bottom - piece.top) * 1000 - length.units * resolution).abs() < 1000
}

// The piece is rock of its row that no block takes out, or a loss that its row records.
pub spec fn is_logged(piece: Piece, log: CoreLog) -> Bool {
  0 <= piece.row < log.rows.size and match piece.content {
    :rock(cut) => route.is_step_of(:rock(cut), log.rows[piece.row])
    :lost(length, log_line) => any mark in log.rows[piece.row].marks {
      mark.meaning == :lost(length) and mark.log_line == log_line
    }
  }
}

// Every loss that the log records has a piece, and so has all of its rock.
pub spec fn has_all_of(pieces: [Piece], log: CoreLog) -> Bool {
  every index, row in log.rows {
    (every mark in row.marks {
      if mark.meaning is :lost(length) {
        any piece in pieces { piece.content == :lost(length, mark.log_line) }
      }
    })
      and every along in 0..row.cut.length() {
        if route.is_rock(row, along) {
          any piece in pieces {
            piece.row == index
              and piece.content is :rock(cut)
              and route.has_rock_at(:rock(cut), row, along)
          }
        }
      }
  }
}

pub spec fn is_marker_for(marker: Marker, row: Int, mark: Mark, resolution: Resolution) -> Bool {
  mark.meaning is :depth(depth)
    and marker.row == row
    and is_nearest(marker.line, depth.units * resolution)
}

// Each depth mark has a marker in its row, at the nearest line, and there are no other markers.
pub spec fn are_the_markers_of(markers: [Marker], log: CoreLog) -> Bool {
  (every index, row in log.rows {
    every mark in row.marks {
      if mark.meaning is :depth(_) {
        any marker in markers { is_marker_for(marker, index, mark, log.resolution) }
      }
    }
  })
    and every marker in markers {
      0 <= marker.row < log.rows.size and any mark in log.rows[marker.row].marks {
        is_marker_for(marker, marker.row, mark, log.resolution)
      }
    }
}

// The same, for the depth marks among some legs.
spec fn are_markers_on(markers: [Marker], legs: [Leg], resolution: Resolution) -> Bool {
  (every leg in legs {
    if leg.step is :mark(mark) and mark.meaning is :depth(_) {
      any marker in markers { is_marker_for(marker, leg.row, mark, resolution) }
    }
  })
    and every marker in markers {
      any leg in legs {
        leg.step is :mark(mark) and is_marker_for(marker, leg.row, mark, resolution)
      }
    }
}

// The core that a marker is said to follow is there.
pub spec fn follow_real_core(markers: [Marker], pieces: [Piece], log: CoreLog) -> Bool {
  every marker in markers {
    if marker.previous is :core(end) { has_core_ending_at(pieces, end, marker.row, log) }
  }
}

// Rock or a loss ends at the line, in this row or in an earlier one of its tray.
pub spec fn has_core_ending_at(pieces: [Piece], line: Int, row: Int, log: CoreLog) -> Bool {
  any piece in pieces {
    piece.bottom == line
      and piece.row <= row
      and log.rows.get(piece.row)?.tray == log.rows.get(row)?.tray
  }
}

// No two pieces have the same pixel of the same tray.
pub spec fn share_no_pixel(pieces: [Piece], log: CoreLog) -> Bool {
  every j in 0..pieces.size {
    every i in 0..j { not share_a_pixel(pieces[i], pieces[j], log) }
  }
}

pub spec fn share_a_pixel(a: Piece, b: Piece, log: CoreLog) -> Bool {
  a.content is :rock(one)
    and b.content is :rock(other)
    and log.rows.get(a.row)?.tray == log.rows.get(b.row)?.tray
    and one.rect.overlaps(other.rect)
}

// Each piece starts where the one before it ends, or at a marker.
pub spec fn are_joined(placed: Placed) -> Bool {
  every i in 1..placed.pieces.size {
    placed.pieces[i].top == placed.pieces[i - 1].bottom
      or any marker in placed.markers { marker.line == placed.pieces[i].top }
  }
}

// Rock and losses need a depth that is in range, and to be at least a pixel long.
pub spec fn can_be_placed(legs: [Leg], k: Int, resolution: Resolution) -> Bool {
  require 0 <= k < legs.size

  not has_length(legs[k].step)
    or (length_of(legs[k].step, resolution) >= 1000
      and depth_after(legs[..k + 1], resolution) is some(depth)
      and depth <= 100_000_000_000_000)
}
