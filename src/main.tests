// Runs the real main on a simulated machine. This file has the helpers that the tests in commands/
// share, and then the tests of how a hole's log and pictures are read or refused.
import server/scenarios { CommandResult, read_file_bytes, run_command, write_file }
import ./netpbm
import ./plain_log

// Each pixel's color says where it is: its x, its y and its tray's number.
pub fn tray_picture(number: u8) -> List<u8> {
  (width, height) = (40, 30)
  var file = copy "P6\n{width} {height}\n255\n".bytes
  for y in 0..height {
    for x in 0..width { file.extend([u8(x), u8(y), number]) }
  }

  file
}

pub fn gray_picture(width: Size, height: Size) -> Text {
  "P5 {width} {height} 255\n{"a".repeat(width * height)}"
}

// It has every direction, a block, a loss, a gap and an overlap.
pub const sample_log = """
  resolution 1000
  tray 1.ppm
  row A 2 1 36 12 right
    depth 5
    lost 0.010 at 20
  row B 2 15 36 9 left
    depth 5.070 at 18..22
  tray 2.ppm
  row C 0 0 12 30 down
    depth 5.080
  row D 20 3 10 20 up
  """

// One row cut in two, whose second half is logged the wrong way round.
pub const reversed_log = """
  resolution 1000
  tray 1.ppm
  row A 0 0 10 8 right
    depth 1
  row B 10 0 30 8 left
  """

// The hole is in the folder h, with the pictures 1.ppm and 2.ppm.
pub fn with_hole(log: Str, scene: fn()) {
  scenarios.run(main, autostart: false, files: [("h/log.txt", "{log}")], () => {
    write_file("h/1.ppm", tray_picture(1))
    write_file("h/2.ppm", tray_picture(2))
    scene()
  })
}

// The rows are in a gray picture of this width and height, at 100 pixels to the meter.
pub fn with_rows(size: (Size, Size), rows: Str, scene: fn()) {
  with_hole(plain_log.of_rows(rows, 100, "a.pgm"), () => {
    write_file("h/a.pgm", gray_picture(size.0, size.1))
    scene()
  })
}

// Each tray has one row, named for it, of 100 mm. `trays` has their names and their marks.
pub fn with_trays(trays: [(Str, Str)], scene: fn()) {
  entries = trays.map(((name, marks)) => {
    "tray {name}.pgm\nrow {name.upper_ascii()} 0 0 10 2 right\n{marks}\n"
  })

  with_hole(plain_log.of_trays(entries.join(""), 100), () => {
    for (name, _) in trays { write_file("h/{name}.pgm", gray_picture(10, 2)) }
    scene()
  })
}

pub fn printed(line: Str) -> CommandResult { CommandResult { stdout: "{line}\n" } }

pub fn not_rock(depth: Str, reason: Str) -> CommandResult {
  CommandResult { exit_code: 1, stdout: "{depth} m  not rock: {reason}\n" }
}

pub fn refused(message: Str) -> CommandResult {
  CommandResult { exit_code: 2, stderr: "corestrip: {message}\n" }
}

pub fn saved(path: Str) -> List<u8> { read_file_bytes(path) else panic("{path} wasn't saved") }

pub fn pixel(file: [u8], x: Int, y: Int) -> List<u8> {
  copy file[netpbm.read_header(file, file.size).offset(x, y)..][..3]
}

test "bad input exits with 2" with scenarios {
  with_hole(sample_log.replace("depth 5\n", "\n"), () => {
    expect run_command("check h") == refused("h/log.txt:3: no depth is given before this core")
    expect run_command("check x") == refused("x/log.txt: no such file or folder")
    expect run_command("").exit_code == 2
  })
}

type LogFault = no_folder | folder_is_a_file | no_log | log_is_a_folder | denied | not_utf8

fn spoil_log(fault: LogFault) {
  match fault {
    :no_folder => {}
    :folder_is_a_file => write_file("x", "")
    :no_log => write_file("x/1.ppm", "")
    :log_is_a_folder => write_file("x/log.txt/1.ppm", "")
    :denied => {
      write_file("x/log.txt", sample_log)
      scenarios.main_host().edit_disk((edit disk) => { disk.denied = ["x/log.txt"] })
    }
    :not_utf8 => write_file("x/log.txt", [0xff])
  }
}

test "every command refuses a log that can't be read, in the same words" with scenarios {
  fault = each(LogFault.all)
  with_hole(sample_log, () => {
    spoil_log(fault)
    checked = run_command("check x")
    expect checked.exit_code == 2 and checked.stderr.starts_with("corestrip: x/log.txt: ")
    for command in ["approve x A left", "export x -o a.png", "trace x 0 0"] {
      expect run_command(command) == checked
    }
  })
}

test "every command refuses a comment that hides a loss behind a carriage return" with scenarios {
  with_trays([("a", "  depth 1.000\n# washed away\r  lost 0.050 at 5")], () => {
    for command in ["check h", "approve h A left", "export h -o a.png", "trace h 0 0"] {
      expect run_command(command)
        == refused("h/log.txt:5: there's a control character in this line")
    }
  })
}

test "every command that reads pictures refuses one with spare bytes" with scenarios {
  (header, spare) = each(
    ("P5\r\n24 5\r\n255\r\n", "1 spare byte"),
    ("P5 24 5 255\n# comment\n", "10 spare bytes"),
    ("P5 23 5 255\n", "5 spare bytes"),
  )
  with_rows((24, 5), "row A 0 0 24 5 right\ndepth 1.000\n", () => {
    write_file("h/a.pgm", "{header}{"a".repeat(120)}")
    for command in ["check h", "export h -o s.png", "trace h 0 0"] {
      expect run_command(command)
        == refused("h/a.pgm is longer than its header calls for, with {spare}")
    }

    expect read_file_bytes("s.png") is none
  })
}

test "a picture whose name starts with ./ is read, and named as it's written" with scenarios {
  with_hole(plain_log.of_rows("row A 0 0 10 1 right\ndepth 1.000", 100, "./a.pgm"), () => {
    expect run_command("check h") == refused("h/./a.pgm: no such file or folder")
    write_file("h/a.pgm", "P5 10 1 255\naaaaaaaaa")
    expect run_command("check h") == refused("h/./a.pgm is cut short")
    write_file("h/a.pgm", "P5 10 1 255\naaaaaaaaaa")
    expect run_command("trace h 0 3") == printed("1.030 m  row A, at x 3, y 0 in ./a.pgm")
  })
}

test "a missing picture is named with all of its dots, however HOLE ends" with scenarios {
  with_hole(plain_log.of_rows("row A 0 0 10 2 right\ndepth 1.000", 100, "./box/./b.pgm"), () => {
    write_file("h/box/a.pgm", gray_picture(10, 2))
    for folder in ["h", "h/", "h/."] {
      expect run_command("check {folder}") == refused("h/./box/./b.pgm: no such file or folder")
    }
  })
}
