// Works out which pieces claim each depth. None is a gap, and two or more are an overlap.
import ./depths { Line }
import ./placing { Piece }

// Lines that all have the same claimants, which are indexes into the pieces, in rising order.
pub data Stretch { top: Line, bottom: Line, claimants: List<Int> }

pub fn Stretch.is_overlap(self) -> Bool { @claimants.size > 1 }

// Divides the hole wherever a piece starts or ends, and at each marker.
pub fn divide(pieces: [Piece], markers: [Line]) -> List<Stretch> {
  var edges = pieces.map(piece => piece.top) + pieces.map(piece => piece.bottom) + markers
  edges.sort()
  edges.dedup()

  var stretches = List.filled_by(max(edges.size - 1, 0), k => {
    Stretch { top: edges[k], bottom: edges[k + 1], claimants: [] }
  })

  for index, piece in pieces {
    first = edges.partition_point(edge => edge < piece.top)
    end = edges.partition_point(edge => edge < piece.bottom)
    for k in first..end { stretches[k].claimants.push(index) }
  }

  stretches
}

// Returns the piece that the strip shows in a stretch: a loss, or else the first rock.
pub fn shown(pieces: [Piece], stretch: Stretch) -> Int? {
  require every index in stretch.claimants { 0 <= index < pieces.size }
  claim (result is none) == stretch.claimants.is_empty()
  claim if result is some(index) { stretch.claimants.has(index) }

  // No rock is drawn where core was recorded as lost.
  claim if result is some(index) and pieces[index].content is :rock(_) {
    every other in stretch.claimants { pieces[other].content is :rock(_) }
  }

  for index in stretch.claimants {
    if pieces[index].content is :lost(_, _) { return index }
  }

  stretch.claimants.first()
}
