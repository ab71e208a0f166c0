import random
import ./geometry { Direction, Rect }

type Grid = List<List<[u8; 3]>>

// The plain version turns a grid clockwise, as often as it takes to point the core downward.
fn plain_turn(take grid: Grid, direction: Direction) -> Grid {
  turns = match direction {
    :down => 0
    :right => 1
    :up => 2
    :left => 3
  }

  var turned = grid
  for _ in 0..turns {
    turned = List.filled_by(turned[0].size, x => turned.reversed().map(line => line[x]))
  }

  turned
}

fn flatten(grid: Grid, padding: [u8]) -> List<u8> {
  grid.map(line => line.flat_map(pixel => pixel.list())).join(padding)
}

fn expect_plain_result(width: Pixels, height: Pixels, direction: Direction, padding: [u8]) {
  var rng = random.new(7)
  grid = List.filled_by(height, _ => {
    List.filled_by(width, _ => [u8(rng.below(256)), u8(rng.below(256)), u8(rng.below(256))])
  })

  cut = Cut { rect: Rect { left: 5, top: 9, right: 5 + width, bottom: 9 + height }, direction }
  expected = flatten(plain_turn(grid, direction), padding)

  var out = List.filled(expected.size, u8(0xee))
  turn(flatten(grid, []), cut, edit out, 3 * cut.breadth() + padding.size)
  expect out == expected
}

test "sizes around a vector's are turned as the plain version does" {
  expect_plain_result(each(1, 7, 8, 9, 16, 23), each(1, 7, 8, 9, 16, 23), each(Direction.all), [])
}

type Side = Int where 1 <= it <= 40
type Padding = Int where 0 <= it <= 10

test "any size is turned, and nothing beside it is written" (
  width: Side,
  height: Side,
  direction: Direction,
  padding: Padding,
) {
  expect_plain_result(width, height, direction, List.filled(padding, u8(0xee)))
}
