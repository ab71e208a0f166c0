fn drawn(top: Line, bottom: Line, resolution: Resolution) -> Canvas {
  ruler = Ruler(0, top, bottom, resolution)
  var canvas = Canvas.white(top, bottom, ruler.width())
  ruler.draw(edit canvas)
  canvas
}

fn is_inked(canvas: Canvas, x: Int, line: Int) -> Bool { canvas.bytes[canvas.offset(x, line)] == 0 }

fn inked_lines(canvas: Canvas, x: Int) -> List<Int> {
  List
    .filled_by(canvas.bottom - canvas.top, y => canvas.top + y)
    .filter(line => is_inked(canvas, x, line))
}

test "ticks are on the lines of their depths" {
  canvas = drawn(1485, 1600, 1500)  // 0.990 m to 1.067 m, with a tick every 5 mm
  expect inked_lines(canvas, spine_x + 2).first_items(5) == [1485, 1493, 1500, 1508, 1515]
  expect inked_lines(canvas, label_x - 1) == [1485, 1500, 1575]
}

test "a label reads as its depth" {
  canvas = drawn(12_345, 12_354, 1000)
  art = List.filled_by(9, y => {
    List
        .filled_by(canvas.width - spine_x, x => {
          if is_inked(canvas, spine_x + x, 12_345 + y) { "#" } else { " " }
        })
        .join("")
        .trim_end()
      + "\n"
  })

  expect art.join("") == """
    #############
    #
    #        #    ###        ####     #  #####
    #       ##   #   #           #   ##  #
    #        #       #           #  # #  ####        ## #
    #####    #      #         ###  #  #      #       # # #
    #        #     #             # #####     #       # # #
    #        #    #     ##       #    #  #   #       # # #
    #       ###  #####  ##   ####     #   ###        # # #

    """
}

test "any range has a label at its top, and none runs off the side" (
  top: Line,
  height: u8,
  resolution: Resolution,
) {
  bottom = Line.of(top + height + 1) else return
  canvas = drawn(top, bottom, resolution)
  expect is_inked(canvas, label_x, top)
  expect inked_lines(canvas, canvas.width - 1).is_empty()
}
