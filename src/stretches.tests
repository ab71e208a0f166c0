// Few lines, so that pieces often touch, nest and tie.
type Near = Int where 0 <= it <= 12
type Short = Int where 1 <= it <= 6

fn loss(top: Line, bottom: Line) -> Piece { Piece { top, bottom, content: :lost(1, 1), row: 0 } }

test "a gap, an overlap and a marker below the last piece" {
  expect divide([loss(7, 9), loss(0, 4), loss(3, 5)], [12]) == [
    Stretch { top: 0, bottom: 3, claimants: [1] },
    Stretch { top: 3, bottom: 4, claimants: [1, 2] },
    Stretch { top: 4, bottom: 5, claimants: [2] },
    Stretch { top: 5, bottom: 7, claimants: [] },
    Stretch { top: 7, bottom: 9, claimants: [0] },
    Stretch { top: 9, bottom: 12, claimants: [] },
  ]
}

test "each line has just the claimants that cover it" (spans: List<(Near, Short)>) {
  pieces = spans.map(((top, length)) => loss(top, top + length))
  stretches = divide(pieces, [])
  for line in 0..20 {
    covering =
      List.filled_by(pieces.size, i => i).filter(i => pieces[i].top <= line < pieces[i].bottom)
    here = stretches.filter(stretch => stretch.top <= line < stretch.bottom)
    expect here.size <= 1
    expect here.flat_map(stretch => stretch.claimants) == covering
  }
}
