const rect = Rect { left: 10, top: 20, right: 15, bottom: 23 }

test "the top left of the strip is the corner where the core starts" {
  expect Cut { rect, direction: :right }.source(0, 0) == Point { x: 10, y: 22 }
  expect Cut { rect, direction: :left }.source(0, 0) == Point { x: 14, y: 20 }
  expect Cut { rect, direction: :down }.source(0, 0) == Point { x: 10, y: 20 }
  expect Cut { rect, direction: :up }.source(0, 0) == Point { x: 14, y: 22 }
}

test "a reversed cut is turned end for end" {
  cut = Cut { rect, direction: each(Direction.all) }
  expect cut.reversed().source(0, 0) == cut.source(cut.length() - 1, cut.breadth() - 1)
}

test "rectangles that only touch don't overlap" {
  expect not rect.overlaps(Rect { ..rect, left: 15, right: 16 })
  expect not rect.overlaps(Rect { ..rect, top: 0, bottom: 20 })
  expect rect.overlaps(Rect { left: 14, top: 22, right: 99, bottom: 99 })
}

test "a margin makes a cut wider, but no longer" {
  expect Cut { rect, direction: each(:right, :left) }.widened(2).rect
    == Rect { left: 10, top: 18, right: 15, bottom: 25 }
  expect Cut { rect, direction: each(:down, :up) }.widened(2).rect
    == Rect { left: 8, top: 20, right: 17, bottom: 23 }
}

test "a margin fits as far as each edge of the picture" {
  (lying, upright) = (Cut { rect, direction: :left }, Cut { rect, direction: :down })
  expect lying.fits(20, 15, 43) and not lying.fits(20, 15, 42) and not lying.fits(21)
  expect upright.fits(10, 25, 23) and not upright.fits(10, 24, 23) and not upright.fits(11)
}
