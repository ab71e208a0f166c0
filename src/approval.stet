// Records the user's decision about a row's direction. Nothing else writes to a log.
import io
import ./core_log { Mistake }
import ./geometry { Direction }
import ./hole { BadInput }
import ./strip { Strip }

pub fn record(folder: Path, row_name: Str, direction: Direction) {
  // A log that can't be read is bad input, but `io.update` would fail as it does for a failed save.
  _ = hole.read_log(folder)

  path = hole.log_path(folder)
  io.update(path, before => {
    bytes = before else fail BadInput { message: io.error(path, :missing).unquoted() }
    text = bytes.utf8() else fail BadInput { message: io.error(path, :not_utf8).unquoted() }
    with_approval(text, row_name, direction).into_bytes()
  }) catch Mistake(mistake) {
    fail hole.explain(folder, mistake)
  }
}

// Returns the log with the decision added at its end, unless that's already in force.
fn with_approval(text: Str, row_name: Str, direction: Direction) -> Text {
  // All that staff wrote is kept.
  claim if succeeds { result.starts_with(text) }

  // Nothing is added but the decision, on a line of its own.
  claim if succeeds and result != text {
    any ending in ["\n", "\r\n"] {
      result.bytes
        == text.bytes
          + (if text.ends_with("\n") { [] } else { ending.bytes })
          + "approve {row_name} {direction.name}".bytes
          + ending.bytes
    }
  }

  log = core_log.parse(text)
  row = log.rows.first_where(row => row.name == row_name)
    else fail BadInput { message: "there's no row named {row_name}" }
  if row.refusal(direction) is some(message) { fail BadInput { message } }
  if row.approved == direction { return text }

  ending: Str = if text.contains("\r\n") { "\r\n" } else { "\n" }
  var after: Text = text
  if not text.ends_with("\n") { after.add(ending) }
  after.add("approve {row_name} {direction.name}{ending}")
  _ = Strip(core_log.parse(after))  // A log that can't be used isn't saved.
  after
}
