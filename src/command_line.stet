// The commands and their options. The comments on Command, its cases and the options are the help.
import cli
import ./depths { Depth }
import ./geometry { Direction, Margin }
import ./groups { Shrink }

// Turns pictures of core trays into a strip by depth. HOLE is a folder with the pictures and
// log.txt.
pub type Command =
  | check(hole: cli.File)  // list gaps, overlaps, clashes and likely reversals
  | approve(hole: cli.File, row: Text, direction: Direction)  // settle which way a row runs
  | export(hole: cli.File, Export)  // save a range of depths as a picture
  | trace(hole: cli.File, x: Size, y: Size, View)  // say where an exported pixel came from

pub Command is cli.Cli

// The options that decide what an export's picture is.
pub data View {
  from: Depth?,        // the depth that the export started at, if not the top of the core
  to: Depth?,          // the depth that it ended at, if not the bottom of the core
  shrink: Shrink = 1,  // how much it was shrunk
  column: Depth?,      // the length of its columns, if it had any
  margin: Margin = 0,  // how many tray pixels wider its rows were cut on both sides
}

View is cli.Cli {
  from as "--from METERS",
  to as "--to METERS",
  shrink as "--shrink N",
  column as "--column METERS",
  margin as "--margin N"
}

// This repeats View's options only to word their help as orders, where `trace` describes an export
// that's been made. A field of type View would parse the same, but would bring View's help with it.
pub data Export {
  out: cli.File,       // the .png or .ppm file to write
  from: Depth?,        // the depth to start at, if not the top of the core
  to: Depth?,          // the depth to end at, if not the bottom of the core
  shrink: Shrink = 1,  // keep one pixel in N each way
  column: Depth?,      // cut the range into columns of this length, side by side
  margin: Margin = 0,  // cut each row N tray pixels wider on both sides
}

Export is cli.Cli {
  out as "-o --out FILE",
  from as "--from METERS",
  to as "--to METERS",
  shrink as "--shrink N",
  column as "--column METERS",
  margin as "--margin N"
}

pub fn Export.view(self) -> View {
  View { from: @from, to: @to, shrink: @shrink, column: @column, margin: @margin }
}
