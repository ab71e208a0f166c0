// corestrip: rearranges photographs of core trays into one strip by depth.
import cli
import cores
import io
import sockets { Signals }
import system
import ./approval
import ./command_line { Command, View }
import ./depths { Line }
import ./drafts { NoRoom }
import ./export
import ./findings { Finding, Kind, has_conflict, is_reported }
import ./geometry { Direction }
import ./groups { Traced }
import ./hole { BadInput }
import ./keeping
import ./plate { BadColumns, Plate }
import ./reversals
import ./sheet { Sheet }
import ./strip { Strip }

const exit_problems = 1
const exit_not_rock = 1
const exit_bad_input = 2
const exit_not_saved = 3

const max_time_to_stop = 30s  // A sync that has begun has to end first, and a disk may be slow.

// Nothing else changes a file.
claim never uses files except [files.read, export.save, approval.record]
claim never uses export.save except [export_range]

fn check(folder: Path) -> u8 {
  // Suspecting a reversal changes nothing.
  claim never uses files except [files.read]

  // Every line of every conflict is in a finding that was printed, and the exit code says so.
  claim if succeeds {
    any hole.open(from) returned opened {
      from == folder and every kind: Kind, line: Line {
        if has_conflict(opened.strip, kind, line) {
          result == exit_problems and any print_findings(strip, found) returned _ {
            strip == opened.strip and is_reported(found, kind, line)
          }
        }
      }
    }
  }

  opened = hole.open(folder)
  strip = opened.strip
  seen = cores.map(reversals.ends_of(strip), ends => {
    ends.look(rects => opened.crop(strip.log.rows[ends.row].tray, rects))
  })

  verdict = reversals.judge(seen, strip.log.resolution)
  found = findings.of_depths(strip) + verdict.suspects.map(ends => findings.of_suspect(strip, ends))

  Console.print(findings.summary(strip))
  print_findings(strip, found.sorted_by(finding => finding.top))
  if not verdict.suspects.is_empty() {
    Console.print("To settle a reversal either way: corestrip approve HOLE ROW DIRECTION")
  }

  if verdict.uncompared > 0 {
    Console.print(
      "Not checked for reversal: {verdict.uncompared.with_noun("row", "rows")} with no neighbor to meet."
    )
  }

  if found.any(finding => finding.kind.is_problem) { exit_problems } else { 0 }
}

fn print_findings(strip: Strip, found: [Finding]) {
  claim every finding in found { Console.print(finding.text(strip)) called }

  for finding in found { Console.print(finding.text(strip)) }
}

fn approve(folder: Path, row: Str, direction: Direction) -> u8 {
  approval.record(folder, row, direction)
  Console.print("row {row} runs {direction.name}")
  0
}

fn export_range(folder: Path, out: Path, view: View) -> u8 {
  // It only starts on a file that's neither one of the hole's own nor a picture in its folder.
  claim never uses files except [files.read, export.save]
  claim before export.save(opened, _, _, saved, _) {
    keeping.refuse_picture(folder, saved) returned _
      and any keeping.refuse_own_file(asked, path) returned _ {
        identical(asked, opened) and path == saved
      }
  }

  // Every saved line of every conflict is in a finding that was printed.
  claim if succeeds {
    any export.save(opened, plate, _, _, _) returned _ {
      every kind: Kind, line: Line {
        if plate.top <= line < plate.bottom and has_conflict(opened.strip, kind, line) {
          any warn_of(strip, found) returned _ {
            strip == opened.strip and is_reported(found, kind, line)
          }
        }
      }
    }
  }

  opened = hole.open(folder, view.margin)
  strip = opened.strip
  plate = plate_of(strip, view)
  keeping.refuse_own_file(opened, out)
  keeping.refuse_picture(folder, out)
  format = export.format_of("{out}")
    else fail BadInput { message: "--out has to end in .png or .ppm" }
  export.save(opened, plate, format, out)

  warn_of(strip, findings.problems_in(strip, plate.top, plate.bottom))
  range = findings.range_text(strip, plate.top, plate.bottom)
  columns: Text = if view.column is none { "" } else { columns_text(plate.columns.size) }
  Console.print("{range}  saved, {plate.width} by {plate.height} pixels{columns}")
  0
}

fn columns_text(count: Int) -> Text {
  if count == 1 { " in 1 column" } else { " in {count} columns" }
}

fn warn_of(strip: Strip, problems: [Finding]) {
  claim every problem in problems { io.print_error(problem.text(strip)) called }

  for problem in problems { io.print_error(problem.text(strip)) }
}

fn top_of(strip: Strip, view: View) -> Line { strip.line_at(view.from) else strip.top() }

fn plate_of(strip: Strip, view: View) -> Plate {
  top = top_of(strip, view)
  bottom = strip.line_at(view.to) else strip.bottom()
  if top >= bottom {
    fail BadInput { message: "the range {findings.range_text(strip, top, bottom)} is empty" }
  }

  length = view.column else return Plate(Sheet(strip, top, bottom, view.shrink))
  plate.in_columns(strip, top, bottom, view.shrink, depths.exact(length, strip.log.resolution))
}

fn trace_pixel(folder: Path, x: Size, y: Size, view: View) -> u8 {
  claim never uses files except [files.read]

  strip = hole.open(folder, view.margin).strip
  traced = trace_in_view(strip, view, x, y) else {
    Console.print("not rock: past the end of the column")
    return exit_not_rock
  }

  depth = depths.text(traced.line, strip.log.resolution)
  Console.print("{depth} m  {findings.origin_text(strip, traced.origin)}")
  if traced.origin is :rock(_, _) { 0 } else { exit_not_rock }
}

// Returns none if the pixel is past the end of its column.
fn trace_in_view(strip: Strip, view: View, x: Size, y: Size) -> Traced? {
  // If nothing says where the picture ends, its depths go on below the core.
  if view.to is none and view.column is none {
    line = Line.of(top_of(strip, view) + i128(y) * view.shrink)
      else fail BadInput { message: "no picture is that tall" }
    if line >= strip.bottom() { return Traced { line, origin: :blank } }
  }

  plate_of(strip, view).trace(strip, x, y)
}

fn run(command: Command) -> u8 {
  // Only the approve command records an approval, and it's the one that the user gave.
  claim before approval.record(_, row, direction) {
    command is :approve(_, named, given) and row == named and direction == given
  }

  match command {
    :check(folder) => check(folder.path())
    :approve(folder, row, direction) => approve(folder.path(), row, direction)
    :export(folder, options) => until_stopped(() => {
      export_range(folder.path(), options.out.path(), options.view())
    })
    :trace(folder, x, y, view) => trace_pixel(folder.path(), x, y, view)
  }
}

// Ctrl-C cancels the work, so that it can remove its draft, which is as large as the whole export.
// The program still ends by that signal.
fn until_stopped<E>(work: fn() -> u8 fails E) -> u8 {
  (exit_code, received) = sockets.until_signal([:int, :term, :hup], max_time_to_stop, work)
  if received is some(signal) { Signals.exit_with_signal(signal) }
  exit_code
}

fn report(exit_code: u8, message: Str) -> u8 {
  io.report(exit_code, "corestrip: {system.unquoted_line(message)}")
}

fn main() -> u8 {
  command = cli.read<Command>("corestrip") catch e { return cli.report(e) }
  run(command) catch e {
    match e {
      BadInput(bad) => report(exit_bad_input, bad.message)
      BadColumns(bad) => report(exit_bad_input, bad.message)
      NoRoom(refusal) => report(exit_not_saved, refusal.message())
      io.Error(error) => report(exit_not_saved, error.unquoted())
    }
  }
}
