// corestrip: rearranges photographs of core trays into one strip by depth.
import cli
import io
import system
import ./findings
import ./hole

// Turns pictures of core trays into a strip by depth. HOLE is a folder with the pictures and
// log.txt.
type Command =
  | check(hole: cli.File)  // list gaps and overlaps

Command is cli.Cli

const exit_problems = 1
const exit_bad_input = 2

fn check(folder: Path) -> u8 {
  strip = hole.open(folder).strip
  found = findings.of_depths(strip)
  Console.print(findings.summary(strip))
  for finding in found { Console.print(finding.text(strip)) }
  if found.any(finding => finding.kind.is_problem) { exit_problems } else { 0 }
}

fn run(command: Command) -> u8 {
  match command {
    :check(folder) => check(folder.path())
  }
}

fn report(exit_code: u8, message: Str) -> u8 {
  io.report(exit_code, "corestrip: {system.unquoted_line(message)}")
}

fn main() -> u8 {
  command = cli.read<Command>("corestrip") catch e { return cli.report(e) }
  run(command) catch e { report(exit_bad_input, e.message) }
}
