// Works out which pieces claim each depth. None is a gap, and two or more are an overlap.
import ./depths { Line }
import ./placing { Piece }

// Lines that all have the same claimants, which are indexes into the pieces, in rising order.
pub data Stretch { top: Line, bottom: Line, claimants: List<Int> } where top < bottom

pub fn Stretch.is_overlap(self) -> Bool { @claimants.size > 1 }

pub spec fn touches(piece: Piece, top: Line, bottom: Line) -> Bool {
  piece.top < bottom and top < piece.bottom
}

// The stretches follow each other with no break, and reach the ends of every piece.
pub spec fn span(stretches: [Stretch], pieces: [Piece]) -> Bool {
  (every k in 1..stretches.size { stretches[k - 1].bottom == stretches[k].top })
    and (every j in 0..stretches.size {
      every i in 0..j { stretches[i].bottom <= stretches[j].top }
    })
    and every piece in pieces {
      stretches.size > 0
        and stretches[0].top <= piece.top
        and piece.bottom <= stretches[stretches.size - 1].bottom
    }
}

// A stretch lists just the pieces that have any of its lines, in order, and they have all of them.
pub spec fn lists_its_claimants(stretch: Stretch, pieces: [Piece]) -> Bool {
  are_rising_below(stretch.claimants, pieces.size) and every i, piece in pieces {
    stretch.claimants.has(i) == touches(piece, stretch.top, stretch.bottom)
      and stretch.claimants.has(i) == (piece.top <= stretch.top and stretch.bottom <= piece.bottom)
  }
}

pub spec fn are_rising_below(indexes: [Int], end: Int) -> Bool {
  every j in 0..indexes.size {
    0 <= indexes[j] < end and every i in 0..j { indexes[i] < indexes[j] }
  }
}

pub proof fn each_line_has_a_stretch(stretches: [Stretch]) {
  require every k in 1..stretches.size { stretches[k - 1].bottom == stretches[k].top }
  claim if stretches.size > 0 {
    every line in stretches[0].top..stretches[stretches.size - 1].bottom {
      any stretch in stretches { stretch.top <= line < stretch.bottom }
    }
  }

  if stretches.size > 1 { each_line_has_a_stretch(stretches[1..]) }
}

// Divides the hole wherever a piece starts or ends, and at each marker.
pub fn divide(pieces: [Piece], markers: [Line]) -> List<Stretch> {
  claim span(result, pieces)
  claim if result.size > 0 {
    every line in markers { result[0].top <= line <= result[result.size - 1].bottom }
  }

  claim every stretch in result { lists_its_claimants(stretch, pieces) }

  edges = edges_of(pieces, markers)
  claimants = claimants_between(edges, pieces)
  List.filled_by(claimants.size, k => Stretch {
    top: edges[k],
    bottom: edges[k + 1],
    claimants: claimants[k],
  })
}

spec fn is_rising(edges: [Line]) -> Bool {
  every i in 0..edges.size {
    every j in i + 1..edges.size { edges[i] < edges[j] }
  }
}

spec fn has_ends(edges: [Line], pieces: [Piece]) -> Bool {
  every piece in pieces { edges.has(piece.top) and edges.has(piece.bottom) }
}

fn edges_of(pieces: [Piece], markers: [Line]) -> List<Line> {
  claim is_rising(result), has_ends(result, pieces), every line in markers { result.has(line) }

  var edges = copy markers
  for at, piece in pieces {
    invariant has_ends(edges, pieces[..at]), every line in markers { edges.has(line) }

    edges.push(piece.top)
    edges.push(piece.bottom)
  }

  edges.sort()
  edges.dedup()
  edges
}

// Returns the pieces that lie between each edge and the next.
fn claimants_between(edges: [Line], pieces: [Piece]) -> List<List<Int>> {
  proved require is_rising(edges), has_ends(edges, pieces)
  claim result.size == max(edges.size - 1, 0)
  claim every indexes in result { are_rising_below(indexes, pieces.size) }
  claim every k in 0..result.size {
    every i in 0..pieces.size {
      result[k].has(i) == touches(pieces[i], edges[k], edges[k + 1])
    }
  }

  var claimants = List.filled(max(edges.size - 1, 0), List<Int>())
  for index, piece in pieces {
    invariant every indexes in claimants { are_rising_below(indexes, index) }
    invariant every k in 0..claimants.size {
      every i in 0..pieces.size {
        claimants[k].has(i) == (i < index and touches(pieces[i], edges[k], edges[k + 1]))
      }
    }

    add_to_each(edit claimants, position(edges, piece.top), position(edges, piece.bottom), index)
  }

  claimants
}

fn position(edges: [Line], line: Line) -> Size {
  proved require is_rising(edges), edges.has(line)
  claim result < edges.size and edges[result] == line

  edges.partition_point(edge => edge < line)
}

fn add_to_each(edit lists: [List<Int>], first: Size, end: Size, index: Int) {
  require end <= lists.size
  claim every k in 0..lists.size {
    lists[k] == if first <= k < end { (old lists)[k] + [index] } else { (old lists)[k] }
  }

  for k in first..end { lists[k].push(index) }
}

// Returns the piece that the strip shows in a stretch: a loss, or else the first rock.
pub fn shown(pieces: [Piece], stretch: Stretch) -> Int? {
  require every index in stretch.claimants { 0 <= index < pieces.size }
  claim (result is none) == stretch.claimants.is_empty()
  claim if result is some(index) { stretch.claimants.has(index) }

  claim result
    == (stretch.claimants.first_where(index => pieces[index].content is :lost(_, _))
      else stretch.claimants.first())

  // No rock is drawn where core was recorded as lost.
  claim if result is some(index) and pieces[index].content is :rock(_) {
    every other in stretch.claimants { pieces[other].content is :rock(_) }
  }

  for index in stretch.claimants {
    if pieces[index].content is :lost(_, _) { return index }
  }

  stretch.claimants.first()
}
