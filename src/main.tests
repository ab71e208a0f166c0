// These tests run the real main on a simulated machine.
import server/scenarios {
  CommandResult, check_all_or_nothing, check_concurrent, read_file_bytes, run_command, write_file,
}
import ./netpbm
import ./plain_log

// Each pixel's color says where it is: its x, its y and its tray's number.
pub fn tray_picture(number: u8) -> List<u8> {
  (width, height) = (40, 30)
  var file = copy "P6\n{width} {height}\n255\n".bytes
  for y in 0..height {
    for x in 0..width { file.extend([u8(x), u8(y), number]) }
  }

  file
}

pub fn gray_picture(width: Size, height: Size) -> Text {
  "P5 {width} {height} 255\n{"a".repeat(width * height)}"
}

// It has every direction, a block, a loss, a gap and an overlap.
pub const sample_log = """
  resolution 1000
  tray 1.ppm
  row A 2 1 36 12 right
    depth 5
    lost 0.010 at 20
  row B 2 15 36 9 left
    depth 5.070 at 18..22
  tray 2.ppm
  row C 0 0 12 30 down
    depth 5.080
  row D 20 3 10 20 up
  """

// One row cut in two, whose second half is logged the wrong way round.
pub const reversed_log = """
  resolution 1000
  tray 1.ppm
  row A 0 0 10 8 right
    depth 1
  row B 10 0 30 8 left
  """

// The hole is in the folder h, with the pictures 1.ppm and 2.ppm.
pub fn with_hole(log: Str, scene: fn()) {
  scenarios.run(main, autostart: false, files: [("h/log.txt", "{log}")], () => {
    write_file("h/1.ppm", tray_picture(1))
    write_file("h/2.ppm", tray_picture(2))
    scene()
  })
}

// The rows are in a gray picture of this width and height, at 100 pixels to the meter.
pub fn with_rows(size: (Size, Size), rows: Str, scene: fn()) {
  with_hole(plain_log.of_rows(rows, 100, "a.pgm"), () => {
    write_file("h/a.pgm", gray_picture(size.0, size.1))
    scene()
  })
}

// Each tray has one row, named for it, of 100 mm. `trays` has their names and their marks.
pub fn with_trays(trays: [(Str, Str)], scene: fn()) {
  entries = trays.map(((name, marks)) => {
    "tray {name}.pgm\nrow {name.upper_ascii()} 0 0 10 2 right\n{marks}\n"
  })

  with_hole(plain_log.of_trays(entries.join(""), 100), () => {
    for (name, _) in trays { write_file("h/{name}.pgm", gray_picture(10, 2)) }
    scene()
  })
}

pub fn printed(line: Str) -> CommandResult { CommandResult { stdout: "{line}\n" } }

pub fn not_rock(depth: Str, reason: Str) -> CommandResult {
  CommandResult { exit_code: 1, stdout: "{depth} m  not rock: {reason}\n" }
}

pub fn refused(message: Str) -> CommandResult {
  CommandResult { exit_code: 2, stderr: "corestrip: {message}\n" }
}

pub fn saved(path: Str) -> List<u8> { read_file_bytes(path) else panic("{path} wasn't saved") }

pub fn pixel(file: [u8], x: Int, y: Int) -> List<u8> {
  copy file[netpbm.read_header(file, file.size).offset(x, y)..][..3]
}

test "bad input exits with 2" with scenarios {
  with_hole(sample_log.replace("depth 5\n", "\n"), () => {
    expect run_command("check h") == refused("h/log.txt:3: no depth is given before this core")
    expect run_command("check x") == refused("x/log.txt: no such file or folder")
    expect run_command("").exit_code == 2
  })
}

type LogFault = no_folder | folder_is_a_file | no_log | log_is_a_folder | denied | not_utf8

fn spoil_log(fault: LogFault) {
  match fault {
    :no_folder => {}
    :folder_is_a_file => write_file("x", "")
    :no_log => write_file("x/1.ppm", "")
    :log_is_a_folder => write_file("x/log.txt/1.ppm", "")
    :denied => {
      write_file("x/log.txt", sample_log)
      scenarios.main_host().edit_disk((edit disk) => { disk.denied = ["x/log.txt"] })
    }
    :not_utf8 => write_file("x/log.txt", [0xff])
  }
}

test "every command refuses a log that can't be read, in the same words" with scenarios {
  fault = each(LogFault.all)
  with_hole(sample_log, () => {
    spoil_log(fault)
    checked = run_command("check x")
    expect checked.exit_code == 2 and checked.stderr.starts_with("corestrip: x/log.txt: ")
    for command in ["approve x A left", "export x -o a.png", "trace x 0 0"] {
      expect run_command(command) == checked
    }
  })
}

test "every command refuses a comment that hides a loss behind a carriage return" with scenarios {
  with_trays([("a", "  depth 1.000\n# washed away\r  lost 0.050 at 5")], () => {
    for command in ["check h", "approve h A left", "export h -o a.png", "trace h 0 0"] {
      expect run_command(command)
        == refused("h/log.txt:5: there's a control character in this line")
    }
  })
}

test "export saves the whole strip, and reports its overlaps" with scenarios {
  with_hole(sample_log, () => {
    expect run_command("export h -o all.ppm") == CommandResult {
      stdout: "5.000-5.130 m  saved, 68 by 130 pixels\n",
      stderr: "5.080-5.086 m  overlap: 0.006 m claimed by row B at 2..8 (shown) and row C at 0..6\n",
    }

    file = saved("all.ppm")
    expect pixel(file, 0, 0) == [2, 12, 1]
    expect pixel(file, 11, 28) == [20, 1, 1]
    expect pixel(file, 1, 46) == [37, 15, 1]
    expect pixel(file, 0, 86) == [0, 6, 2]
    expect pixel(file, 1, 129) == [29, 3, 2]
  })
}

test "a range starts at the depth asked for, even outside the core" with scenarios {
  with_hole(sample_log, () => {
    expect run_command("export h -o a.ppm --from 4.99 --to 5.08")
      == CommandResult { stdout: "4.990-5.080 m  saved, 68 by 90 pixels\n" }
    expect pixel(saved("a.ppm"), 0, 9) == [255, 255, 255]
    expect pixel(saved("a.ppm"), 0, 10) == [2, 12, 1]
    expect run_command("export h -o a.ppm --from 6") == refused("the range 6.000-5.130 m is empty")
    expect run_command("export h -o a.ppm --from -1").exit_code == 2
  })
}

test "the file's name chooses its format" with scenarios {
  with_hole(sample_log, () => {
    expect run_command("export h -o a.png").exit_code == 0
    expect saved("a.png")[1..4] == "PNG".bytes
    expect run_command("export h -o a.jpg") == refused("--out has to end in .png or .ppm")
  })
}

test "an export never replaces an input" with scenarios {
  with_hole(sample_log, () => {
    expect run_command("export h -o ./h/2.ppm")
      == refused("./h/2.ppm is one of the hole's own files")
    expect run_command("export h -o h/log.txt").exit_code == 2
    expect saved("h/2.ppm") == tray_picture(2)
    expect run_command("export h -o h/strip.ppm").exit_code == 0
    expect run_command("export h -o missing/strip.ppm").exit_code == 3
  })
}

test "an export never replaces a photograph that isn't in the log yet" with scenarios {
  with_hole(sample_log, () => {
    write_file("h/new/3.ppm", tray_picture(3))
    expect run_command("export h -o h/new/3.ppm")
      == refused("h/new/3.ppm is a picture in the hole's folder, so it can't be replaced")
    expect saved("h/new/3.ppm") == tray_picture(3)
  })
}

test "an export that can't fit is refused with both sizes, and the old file stays" with scenarios {
  with_hole(sample_log, () => {
    write_file("a.ppm", "old".repeat(10_000))
    scenarios.main_host().edit_disk((edit disk) => { disk.free_bytes = 20_000 })
    expect run_command("export h -o a.ppm") == CommandResult {
      exit_code: 3,
      stderr: "corestrip: a.ppm would take 26,534 bytes, but its disk has only 20,000 free\n",
    }

    expect saved("a.ppm") == "old".repeat(10_000).bytes
  })
}

test "whatever fails, an export is whole or not there" with scenarios {
  with_hole(sample_log, () => check_all_or_nothing("export h -o a.ppm --to 5.01"))
}

test "trace names the tray pixel that an exported pixel was copied from" with scenarios {
  with_hole(sample_log, () => {
    _ = run_command("export h -o a.ppm --from 5.01")
    for (y, row) in [(0, "A"), (40, "B"), (72, "B"), (76, "C"), (119, "D")] {
      color = pixel(saved("a.ppm"), 3, y)
      expect run_command("trace h 3 {y} --from 5.01").stdout
        == "5.{(10 + y).zero_pad(3)} m  row {row}, at x {color[0]}, y {color[1]} in {color[2]}.ppm\n"
    }
  })
}

test "trace says when a pixel isn't rock" with scenarios {
  with_hole(sample_log, () => {
    expect run_command("trace h 0 18") == not_rock("5.018", "the loss recorded on line 5")
    expect run_command("trace h 0 62") == not_rock("5.062", "a gap, going by the markers")
    expect run_command("trace h 0 50") == not_rock("5.050", "outside the core")
    expect run_command("trace h 12 0") == not_rock("5.000", "outside the core")
    expect run_command("trace h 0 130") == not_rock("5.130", "outside the core")
    expect run_command("trace h 0 100000000000") == refused("no picture is that tall")
  })
}

test "every command that reads pictures refuses one with spare bytes" with scenarios {
  (header, spare) = each(
    ("P5\r\n24 5\r\n255\r\n", "1 spare byte"),
    ("P5 24 5 255\n# comment\n", "10 spare bytes"),
    ("P5 23 5 255\n", "5 spare bytes"),
  )
  with_rows((24, 5), "row A 0 0 24 5 right\ndepth 1.000\n", () => {
    write_file("h/a.pgm", "{header}{"a".repeat(120)}")
    for command in ["check h", "export h -o s.png", "trace h 0 0"] {
      expect run_command(command)
        == refused("h/a.pgm is longer than its header calls for, with {spare}")
    }

    expect read_file_bytes("s.png") is none
  })
}

test "a picture whose name starts with ./ is read, and named as it's written" with scenarios {
  with_hole(plain_log.of_rows("row A 0 0 10 1 right\ndepth 1.000", 100, "./a.pgm"), () => {
    expect run_command("check h") == refused("h/./a.pgm: no such file or folder")
    write_file("h/a.pgm", "P5 10 1 255\naaaaaaaaa")
    expect run_command("check h") == refused("h/./a.pgm is cut short")
    write_file("h/a.pgm", "P5 10 1 255\naaaaaaaaaa")
    expect run_command("trace h 0 3") == printed("1.030 m  row A, at x 3, y 0 in ./a.pgm")
  })
}

test "a logged picture is refused as the hole's own, whatever its name ends in" with scenarios {
  with_rows((10, 2), "row A 0 0 10 2 right\ndepth 1.000", () => {
    before = saved("h/a.pgm")
    expect run_command("export h -o h/a.pgm") == refused("h/a.pgm is one of the hole's own files")
    expect saved("h/a.pgm") == before
  })
}

test "a missing picture is named with all of its dots, however HOLE ends" with scenarios {
  with_hole(plain_log.of_rows("row A 0 0 10 2 right\ndepth 1.000", 100, "./box/./b.pgm"), () => {
    write_file("h/box/a.pgm", gray_picture(10, 2))
    for folder in ["h", "h/", "h/."] {
      expect run_command("check {folder}") == refused("h/./box/./b.pgm: no such file or folder")
    }
  })
}

test "export's help says what each option does" with scenarios {
  help = """
    usage: corestrip export [options] HOLE
    save a range of depths as a picture
      -o, --out FILE   the .png or .ppm file to write (required)
      --from METERS    the depth to start at, if not the top of the core (0 to 100000)
      --to METERS      the depth to end at, if not the bottom of the core (0 to 100000)
      --shrink N       keep one pixel in N each way (1 to 1000) (1 by default)
      --column METERS  cut the range into columns of this length, side by side (0 to 100000)
      --margin N       cut each row N tray pixels wider on both sides (0 to 1000) (0 by default)
      -h, --help
    """
  with_hole(sample_log, () => { expect run_command("export --help") == printed(help) })
}

test "trace's help words the same options as those of an export that's been made" with scenarios {
  help = """
    usage: corestrip trace [options] HOLE X Y
    say where an exported pixel came from
      --from METERS    the depth that the export started at, if not the top of the core (0 to 100000)
      --to METERS      the depth that it ended at, if not the bottom of the core (0 to 100000)
      --shrink N       how much it was shrunk (1 to 1000) (1 by default)
      --column METERS  the length of its columns, if it had any (0 to 100000)
      --margin N       how many tray pixels wider its rows were cut on both sides (0 to 1000) (0 by default)
      -h, --help
    """
  with_hole(sample_log, () => { expect run_command("trace --help") == printed(help) })
}
