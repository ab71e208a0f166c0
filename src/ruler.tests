import ./groups { Shrink }

fn drawn(top: Line, bottom: Line, resolution: Resolution, shrink: Shrink = 1) -> Canvas {
  groups = Groups { top, bottom, shrink }
  ruler = Ruler(0, groups, resolution)
  var canvas = Canvas.white(0, groups.count(), ruler.width())
  ruler.draw(edit canvas)
  canvas
}

fn is_inked(canvas: Canvas, x: Int, line: Int) -> Bool { canvas.bytes[canvas.offset(x, line)] == 0 }

fn inked_lines(canvas: Canvas, x: Int) -> List<Int> {
  List
    .filled_by(canvas.bottom - canvas.top, y => canvas.top + y)
    .filter(line => is_inked(canvas, x, line))
}

test "ticks are on the lines of their depths" {
  canvas = drawn(1485, 1600, 1500)  // 0.990 m to 1.067 m, with a tick every 5 mm
  expect inked_lines(canvas, spine_x + 2).first_items(5) == [0, 8, 15, 23, 30]
  expect inked_lines(canvas, label_x - 1) == [0, 15, 90]
}

test "a shrunk ruler's ticks are on the groups that have their depths" {
  canvas = drawn(333, 2599, 1000, 20)  // It has a tick every 100 mm, and ends just above one.
  ticks = inked_lines(canvas, spine_x + 2)
  expect ticks.first_items(4) == [0, 3, 8, 13] and ticks.last() == 108 and canvas.bottom == 114
  expect inked_lines(canvas, label_x - 1) == [0, 33, 83]
  expect inked_lines(drawn(333, 2600, 1000, 20), spine_x + 2) == ticks
  expect inked_lines(drawn(333, 2601, 1000, 20), spine_x + 2) == ticks + [113]
}

test "a shrunk ruler's label reads as the true depth" {
  (shrunk, full_size) = (drawn(333, 2599, 1000, 20), drawn(2000, 2009, 1000))
  for y in 0..9 {
    for x in label_x..shrunk.width {
      expect is_inked(shrunk, x, 83 + y) == is_inked(full_size, x, y)
    }
  }
}

test "a label reads as its depth" {
  canvas = drawn(12_345, 12_354, 1000)
  art = List.filled_by(9, y => {
    List
        .filled_by(canvas.width - spine_x, x => {
          if is_inked(canvas, spine_x + x, y) { "#" } else { " " }
        })
        .join("")
        .trim_end()
      + "\n"
  })

  expect art.join("") == """
    #############
    #
    #        #    ###        ####     #  #####
    #       ##   #   #           #   ##  #
    #        #       #           #  # #  ####        ## #
    #####    #      #         ###  #  #      #       # # #
    #        #     #             # #####     #       # # #
    #        #    #     ##       #    #  #   #       # # #
    #       ###  #####  ##   ####     #   ###        # # #

    """
}

test "any range has a label at its top, and none runs off the side" (
  top: Line,
  height: u8,
  resolution: Resolution,
  any_shrink: Shrink,
) {
  shrink = each(1, any_shrink)
  bottom = Line.of(top + Int(height) * shrink + 1) else return
  canvas = drawn(top, bottom, resolution, shrink)
  expect is_inked(canvas, label_x, 0)
  expect inked_lines(canvas, canvas.width - 1).is_empty()
}

test "a large ruler is the same when it's drawn a line at a time, at any shrink" (
  top: u32,
  shrink: Shrink,
  resolution: Resolution,
) {
  ruler = Ruler(320, Groups { top, bottom: Int(top) + 200 * shrink, shrink }, resolution)
  var whole = Canvas.white(0, 200, 320 + ruler.width())
  ruler.draw(edit whole)
  for y in 0..200 {
    var line = Canvas.white(y, y + 1, whole.width)
    ruler.draw(edit line)
    expect line.bytes == whole.bytes.chunk(y, 3 * whole.width)
  }
}
