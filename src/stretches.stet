// Works out which pieces claim each depth. None is a gap, and two or more are an overlap.
import ./depths { Line }
import ./placing { Piece }

// Lines that all have the same claimants, which are indexes into the pieces, in rising order.
pub data Stretch { top: Line, bottom: Line, claimants: List<Int> }

pub fn Stretch.is_overlap(self) -> Bool { @claimants.size > 1 }

spec fn touches(piece: Piece, top: Line, bottom: Line) -> Bool {
  piece.top < bottom and top < piece.bottom
}

// Divides the hole wherever a piece starts or ends, and at each marker.
pub fn divide(pieces: [Piece], markers: [Line]) -> List<Stretch> {
  // The stretches follow each other with no break, and reach the ends of every piece.
  claim every k in 1..result.size { result[k - 1].bottom == result[k].top }
  claim every piece in pieces {
    result.size > 0
      and result[0].top <= piece.top
      and piece.bottom <= result[result.size - 1].bottom
  }

  // A stretch lists just the pieces that have any of its lines.
  claim every stretch in result {
    every i in 0..pieces.size {
      stretch.claimants.has(i) == touches(pieces[i], stretch.top, stretch.bottom)
    }
  }

  edges = edges_of(pieces, markers)
  claimants = claimants_between(edges, pieces)
  List.filled_by(claimants.size, k => Stretch {
    top: edges[k],
    bottom: edges[k + 1],
    claimants: claimants[k],
  })
}

spec fn is_rising(edges: [Line]) -> Bool {
  every i in 0..edges.size {
    every j in i + 1..edges.size { edges[i] < edges[j] }
  }
}

spec fn has_ends(edges: [Line], pieces: [Piece]) -> Bool {
  every piece in pieces { edges.has(piece.top) and edges.has(piece.bottom) }
}

fn edges_of(pieces: [Piece], markers: [Line]) -> List<Line> {
  claim is_rising(result), has_ends(result, pieces)

  var edges = copy markers
  for at, piece in pieces {
    invariant has_ends(edges, pieces[..at])

    edges.push(piece.top)
    edges.push(piece.bottom)
  }

  edges.sort()
  edges.dedup()
  edges
}

// Returns the pieces that lie between each edge and the next.
fn claimants_between(edges: [Line], pieces: [Piece]) -> List<List<Int>> {
  proved require is_rising(edges), has_ends(edges, pieces)
  claim result.size == max(edges.size - 1, 0)
  claim every k in 0..result.size {
    every i in 0..pieces.size {
      result[k].has(i) == touches(pieces[i], edges[k], edges[k + 1])
    }
  }

  var claimants = List.filled(max(edges.size - 1, 0), List<Int>())
  for index, piece in pieces {
    invariant every k in 0..claimants.size {
      every i in 0..pieces.size {
        claimants[k].has(i) == (i < index and touches(pieces[i], edges[k], edges[k + 1]))
      }
    }

    add_to_each(edit claimants, position(edges, piece.top), position(edges, piece.bottom), index)
  }

  claimants
}

fn position(edges: [Line], line: Line) -> Size {
  proved require is_rising(edges), edges.has(line)
  claim result < edges.size and edges[result] == line

  edges.partition_point(edge => edge < line)
}

fn add_to_each(edit lists: [List<Int>], first: Size, end: Size, index: Int) {
  require end <= lists.size
  claim every k in 0..lists.size {
    lists[k] == if first <= k < end { (old lists)[k] + [index] } else { (old lists)[k] }
  }

  for k in first..end { lists[k].push(index) }
}

// Returns the piece that the strip shows in a stretch: a loss, or else the first rock.
pub fn shown(pieces: [Piece], stretch: Stretch) -> Int? {
  require every index in stretch.claimants { 0 <= index < pieces.size }
  claim (result is none) == stretch.claimants.is_empty()
  claim if result is some(index) { stretch.claimants.has(index) }

  // No rock is drawn where core was recorded as lost.
  claim if result is some(index) and pieces[index].content is :rock(_) {
    every other in stretch.claimants { pieces[other].content is :rock(_) }
  }

  for index in stretch.claimants {
    if pieces[index].content is :lost(_, _) { return index }
  }

  stretch.claimants.first()
}
