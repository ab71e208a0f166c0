// Made-up logs, for the tests that need one but aren't about its opening lines.
import ./core_log
import ./geometry { Margin }
import ./strip { Strip }

pub fn of_trays(trays: Str, resolution: Int = 1000) -> Text { "resolution {resolution}\n{trays}" }

// The rows start on line 3. Unless the resolution is given, a pixel is a millimeter.
pub fn of_rows(rows: Str, resolution: Int = 1000, picture: Str = "t") -> Text {
  of_trays("tray {picture}\n{rows}", resolution)
}

pub fn strip_of(rows: Str, margin: Margin = 0, resolution: Int = 1000) -> Strip {
  Strip(core_log.parse(of_rows(rows, resolution)), margin)
}

// Writes a depth or a length as a log or a finding has it, without the program's own code for that.
pub fn meters(millimeters: Int) -> Text {
  "{millimeters / 1000}.{(millimeters % 1000).zero_pad(3)}"
}
