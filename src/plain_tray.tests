// A made-up tray, and a way to see what's drawn from it, for the tests of sheet and plate.
import ./canvas { Canvas }
import ./geometry { Rect }

// A tray pixel's color is its x and y, with a blue of 1, which nothing else that's drawn has.
pub fn crop(_tray: Int, rect: Rect) -> List<u8> {
  var bytes = List<u8>()
  for y in rect.top..rect.bottom {
    for x in rect.left..rect.right { bytes.extend([u8(x), u8(y), 1]) }
  }

  bytes
}

pub fn pixel(canvas: Canvas, x: Int, y: Int) -> [u8] { canvas.bytes[canvas.offset(x, y)..][..3] }
