// Depths in meters, and the lines of pixels that show them.
import decimal

pub type Meters = Decimal(3)
pub type Depth = Meters where 0 <= it <= 100_000  // eight times the deepest hole ever drilled

// Pixels per meter of core, up to a pixel for each micrometer.
pub type Resolution = Int where 1 <= it <= 1_000_000

// A line of the strip, counted from depth 0.
pub type Line = Int where 0 <= it <= max_line
pub const max_line = 100_000_000_000

// A depth in thousandths of a line. Both millimeters and pixels are a whole number of these, so
// they add up with no rounding.
pub type Exact = Int where 0 <= it <= 100_000_000_000_000
pub const exact_per_line = 1000

pub fn read(text: Str) -> Depth? { Depth.of(try Meters.read(text)) }

pub fn exact(depth: Depth, resolution: Resolution) -> Exact { depth.units * resolution }

pub fn nearest_line(depth: Exact) -> Line { (depth + exact_per_line / 2) / exact_per_line }

pub fn line_of(depth: Depth, resolution: Resolution) -> Line {
  nearest_line(exact(depth, resolution))
}

// Returns a line's depth, or the length of that many lines, to the nearest millimeter.
pub fn millimeters(line: Line, resolution: Resolution) -> Int {
  (1000 * line + resolution / 2) / resolution
}

// Formats the same in meters.
pub fn text(line: Line, resolution: Resolution) -> Text {
  decimal.text(millimeters(line, resolution), 3)
}

// A marker's depth is reported as it was written, if a pixel is no more than a millimeter.
pub proof fn depth_survives(depth: Depth, resolution: Resolution) {
  claim if resolution >= 1000 {
    millimeters(line_of(depth, resolution), resolution) == depth.units
  }
}

expect line_of(12.345, 3333) == 41_146
expect text(41_146, 3333) == "12.345"
expect [read("-1"), read("1.0005"), read("1,5"), read("100000.001")].all(depth => depth is none)
