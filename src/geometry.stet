// Where a length of core lies in a tray picture, and which picture pixel goes where in the strip.

pub const max_side = 1_000_000  // far beyond any camera or line scanner

// A position or a distance in a picture, in pixels. Positions count from the top left corner.
pub type Pixels = Int where 0 <= it <= max_side

// How many pixels wider to cut a row, on each of its sides.
pub type Margin = Int where 0 <= it <= 1000

pub data Point { x: Int, y: Int }

// The pixels from `left` and `top` up to, but not including, `right` and `bottom`.
pub data Rect { left: Pixels, top: Pixels, right: Pixels, bottom: Pixels }
  where left < right and top < bottom

pub fn Rect.width(self) -> Pixels { @right - @left }
pub fn Rect.height(self) -> Pixels { @bottom - @top }

pub fn Rect.has(self, point: Point) -> Bool {
  @left <= point.x < @right and @top <= point.y < @bottom
}

pub spec fn Rect.covers(self, other: Rect) -> Bool {
  @left <= other.left and other.right <= @right and @top <= other.top and other.bottom <= @bottom
}

pub fn Rect.overlaps(self, other: Rect) -> Bool {
  @left < other.right and other.left < @right and @top < other.bottom and other.top < @bottom
}

// The way that depth increases in the picture.
pub table Direction | is_horizontal: Bool | is_backward: Bool {
  right             | true                | false
  left              | true                | true
  down              | false               | false
  up                | false               | true
}

pub table opposite(direction: Direction) -> Direction {
  :right => :left
  :left  => :right
  :down  => :up
  :up    => :down
}

// A rectangle of a picture, with the direction that its core runs in.
pub data Cut { rect: Rect, direction: Direction }

// The picture coordinates that bound the cut along its core, lowest first.
pub fn Cut.extent(self) -> (Pixels, Pixels) {
  if @direction.is_horizontal { (@rect.left, @rect.right) } else { (@rect.top, @rect.bottom) }
}

pub fn Cut.length(self) -> Pixels {
  if @direction.is_horizontal { @rect.width() } else { @rect.height() }
}

pub fn Cut.breadth(self) -> Pixels {
  if @direction.is_horizontal { @rect.height() } else { @rect.width() }
}

// Returns the lines of the cut that a rectangle inside it reaches from and to, counted from its
// top.
pub spec fn Cut.span_of(self, rect: Rect) -> (Int, Int) {
  match @direction {
    :right => (rect.left - @rect.left, rect.right - @rect.left)
    :left => (@rect.right - rect.right, @rect.right - rect.left)
    :down => (rect.top - @rect.top, rect.bottom - @rect.top)
    :up => (@rect.bottom - rect.bottom, @rect.bottom - rect.top)
  }
}

pub fn Cut.reversed(self) -> Cut { Cut { rect: @rect, direction: opposite(@direction) } }

// Returns the picture pixel that is `along` lines from the top of the cut and `across` pixels from
// its left side, once it has been turned to run downward.
pub fn Cut.source(self, along: Pixels, across: Pixels) -> Point {
  claim if along < @length() and across < @breadth() { @rect.has(result) }

  match @direction {
    :right => Point { x: @rect.left + along, y: @rect.bottom - 1 - across }
    :left => Point { x: @rect.right - 1 - along, y: @rect.top + across }
    :down => Point { x: @rect.left + across, y: @rect.top + along }
    :up => Point { x: @rect.right - 1 - across, y: @rect.bottom - 1 - along }
  }
}

// Returns the lines from `start` up to `end`, counted from the top of the cut.
pub fn Cut.part(self, start: Pixels, end: Pixels) -> Cut {
  require start < end <= @length()
  claim result.direction == @direction
  claim result.length() == end - start and result.breadth() == @breadth()
  claim @rect.covers(result.rect) and @span_of(result.rect) == (start, end)
  claim every along in 0..end - start {
    every across in 0..@breadth() {
      result.source(along, across) == @source(start + along, across)
    }
  }

  rect = match @direction {
    :right => Rect { ..@rect, left: @rect.left + start, right: @rect.left + end }
    :left => Rect { ..@rect, left: @rect.right - end, right: @rect.right - start }
    :down => Rect { ..@rect, top: @rect.top + start, bottom: @rect.top + end }
    :up => Rect { ..@rect, top: @rect.bottom - end, bottom: @rect.bottom - start }
  }

  Cut { rect, direction: @direction }
}

// Returns the pixels from `start` up to `end` of every line, counted from the cut's left side.
pub fn Cut.strand(self, start: Pixels, end: Pixels) -> Cut {
  require start < end <= @breadth()
  claim result.direction == @direction
  claim result.length() == @length() and result.breadth() == end - start
  claim every along in 0..@length() {
    every across in 0..end - start {
      result.source(along, across) == @source(along, start + across)
    }
  }

  rect = match @direction {
    :right => Rect { ..@rect, top: @rect.bottom - end, bottom: @rect.bottom - start }
    :left => Rect { ..@rect, top: @rect.top + start, bottom: @rect.top + end }
    :down => Rect { ..@rect, left: @rect.left + start, right: @rect.left + end }
    :up => Rect { ..@rect, left: @rect.right - end, right: @rect.right - start }
  }

  Cut { rect, direction: @direction }
}

// Reports whether the cut and its margins are inside a picture of this size.
pub fn Cut.fits(self, margin: Margin, width: Pixels = max_side, height: Pixels = max_side) -> Bool {
  (x, y) = if @direction.is_horizontal { (0, margin) } else { (margin, 0) }
  x <= @rect.left and @rect.right + x <= width and y <= @rect.top and @rect.bottom + y <= height
}

pub fn Cut.widened(self, margin: Margin) -> Cut {
  require @fits(margin)
  claim result.direction == @direction
  claim result.length() == @length() and result.breadth() == @breadth() + 2 * margin
  claim every along in 0..@length() {
    every across in 0..@breadth() {
      result.source(along, margin + across) == @source(along, across)
    }
  }

  rect = if @direction.is_horizontal {
    Rect { ..@rect, top: @rect.top - margin, bottom: @rect.bottom + margin }
  } else {
    Rect { ..@rect, left: @rect.left - margin, right: @rect.right + margin }
  }

  Cut { rect, direction: @direction }
}

// One step down the strip and one step across it are single steps in the picture, with the same
// handedness. So the rock is turned, and neither mirrored nor stretched.
pub proof fn rock_is_only_turned(cut: Cut, along: Pixels, across: Pixels) {
  require along < cut.length(), across < cut.breadth()
  claim {
    here = cut.source(along, across)
    below = cut.source(along + 1, across)
    beside = cut.source(along, across + 1)
    (below.x - here.x).abs() + (below.y - here.y).abs() == 1
      and beside.x - here.x == below.y - here.y
      and beside.y - here.y == here.x - below.x
  }
}
