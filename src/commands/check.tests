// What `check` lists, and what `export` repeats of that.
import server/scenarios { CommandResult, run_command, write_file }
import /src/main {
  gray_picture, pixel, reversed_log, sample_log, saved, with_hole, with_rows, with_trays,
}

// Returns what `check` prints for such trays, when no two of their rows meet.
fn listing(exit_code: u8, range: Str, count: Int, found: [Str]) -> CommandResult {
  stdout = "{range}  {count} trays, {count} rows, 2 pixels wide\n{found.join("\n")}\n"
    + "Not checked for reversal: {count} rows with no neighbor to meet.\n"
  CommandResult { exit_code, stdout }
}

const marked_to_1200 = "depth 1.000\ndepth 1.200 at 10"

test "check lists what it finds, and exits with 1 for an overlap" with scenarios {
  stdout = """
    5.000-5.130 m  2 trays, 4 rows, 12 pixels wide
    5.018-5.028 m  lost: 0.010 m, recorded on line 5
    5.062-5.070 m  gap: 0.008 m with no core, going by the markers
    5.080-5.086 m  overlap: 0.006 m claimed by row B at 2..8 (shown) and row C at 0..6

    """
  with_hole(sample_log, () => {
    expect run_command("check h") == CommandResult { exit_code: 1, stdout }
  })
}

test "check gives the strip's width in plain digits, and one pixel as that" with scenarios {
  (breadth, words) = each((1, "1 pixel"), (2, "2 pixels"), (1001, "1001 pixels"))
  stdout = "1.000-1.100 m  1 tray, 1 row, {words} wide\n"
    + "Not checked for reversal: 1 row with no neighbor to meet.\n"
  with_rows((10, breadth), "row A 0 0 10 {breadth} right\ndepth 1.000", () => {
    expect run_command("check h") == CommandResult { stdout }
  })
}

test "gaps alone aren't a problem" with scenarios {
  with_hole(sample_log.replace("5.080", "5.090"), () => {
    expect run_command("check h").exit_code == 0
  })
}

test "a log with Windows line ends keeps the loss after a comment" with scenarios {
  log = "resolution 100\r\ntray 1.ppm\r\nrow A 0 0 10 2 right\r\n  depth 1.000\r\n"
    + "# washed away\r\n  lost 0.050 at 5\r\n"
  stdout = """
    1.000-1.150 m  1 tray, 1 row, 2 pixels wide
    1.050-1.100 m  lost: 0.050 m, recorded on line 6
    Not checked for reversal: 1 row with no neighbor to meet.

    """
  with_hole(log, () => { expect run_command("check h") == CommandResult { stdout } })
}

test "check lists all four kinds of conflict in one hole" with scenarios {
  marks = "depth 1.000\ndepth 1.020 at 9\ndepth 1.500 at 10\ndepth 1.400 at 10"
  with_trays([("a", marks), ("b", "depth 1.300")], () => {
    expect run_command("check h") == listing(1, "1.000-1.500 m", 2, [
      "1.020-1.030 m  overlap: 0.010 m claimed by row A at 2..3 (shown) and row A at 9..10",
      "1.020-1.090 m  overrun: the core before the marker on line 5 ends 0.070 m below it",
      "1.090-1.300 m  gap: 0.210 m with no core, going by the markers",
      "1.300-1.400 m  clash: 0.100 m claimed by tray a.pgm and tray b.pgm",
      "1.400-1.500 m  gap: 0.100 m with no core, going by the markers",
      "1.400-1.500 m  order: the marker on line 7 is 0.100 m above the one on line 6",
    ])
  })
}

test "markers that are out of order are listed as that, and not as an overrun" with scenarios {
  rows = "row A 0 0 10 2 right\ndepth 1.000\ndepth 11.000 at 10\nrow B 0 2 10 2 right\ndepth 1.100"
  order = "1.100-11.000 m  order: the marker on line 7 is 9.900 m above the one on line 5\n"
  stdout = "1.000-11.000 m  1 tray, 2 rows, 2 pixels wide\n{order}"
    + "1.200-11.000 m  gap: 9.800 m with no core, going by the markers\n"
  with_rows((10, 4), rows, () => {
    expect run_command("check h") == CommandResult { exit_code: 1, stdout }

    write_file("h2/s.ppm", "P6 2 2 255\nabcdefghijkl")
    expect run_command("export h -o h2/s.ppm --from 5 --to 6")
      == CommandResult { stdout: "5.000-6.000 m  saved, 58 by 100 pixels\n", stderr: order }
    expect run_command("export h -o s.png --to 1.1").stderr == ""
  })
}

test "a tray that starts inside another is a clash" with scenarios {
  clash = "1.150-1.200 m  clash: 0.050 m claimed by tray a.pgm and tray b.pgm"
  with_trays([("a", marked_to_1200), ("b", "depth 1.150")], () => {
    expect run_command("check h") == listing(1, "1.000-1.250 m", 2, [
      "1.100-1.150 m  gap: 0.050 m with no core, going by the markers",
      clash,
    ])

    expect run_command("export h -o s.png --from 1.18 --to 1.25")
      == CommandResult { stdout: "1.180-1.250 m  saved, 58 by 7 pixels\n", stderr: "{clash}\n" }
    for range in ["--to 1.15", "--from 1.2"] {
      expect run_command("export h -o s.png {range}").stderr == ""
    }
  })
}

test "each pair of trays has its own clash, named in the log's order" with scenarios {
  with_trays(
    [("c", "depth 1.500"), ("a", "depth 1.000\ndepth 2.000 at 5"), ("b", "depth 1.150")],
    () => {
      expect run_command("check h") == listing(1, "1.000-2.050 m", 3, [
        "1.050-1.150 m  gap: 0.100 m with no core, going by the markers",
        "1.150-1.250 m  clash: 0.100 m claimed by tray a.pgm and tray b.pgm",
        "1.250-1.500 m  gap: 0.250 m with no core, going by the markers",
        "1.500-1.600 m  clash: 0.100 m claimed by tray c.pgm and tray a.pgm",
        "1.600-2.000 m  gap: 0.400 m with no core, going by the markers",
      ])
    },
  )
}

test "trays that only touch don't clash" with scenarios {
  with_trays([("b", "depth 1.200"), ("a", marked_to_1200)], () => {
    expect run_command("check h") == listing(0, "1.000-1.300 m", 2, [
      "1.100-1.200 m  gap: 0.100 m with no core, going by the markers",
    ])
  })
}

test "a clash that's wholly an overlap is only listed as that" with scenarios {
  with_trays([("a", "depth 1.000"), ("b", "depth 1.070")], () => {
    expect run_command("check h") == listing(1, "1.000-1.170 m", 2, [
      "1.070-1.100 m  overlap: 0.030 m claimed by row A at 7..10 (shown) and row B at 0..3",
    ])
  })
}

test "a clash that's partly an overlap is listed whole" with scenarios {
  with_trays([("a", marked_to_1200), ("b", "depth 1.050")], () => {
    expect run_command("check h") == listing(1, "1.000-1.200 m", 2, [
      "1.050-1.100 m  overlap: 0.050 m claimed by row A at 5..10 (shown) and row B at 0..5",
      "1.050-1.150 m  clash: 0.100 m claimed by tray a.pgm and tray b.pgm",
      "1.150-1.200 m  gap: 0.050 m with no core, going by the markers",
    ])
  })
}

test "check flags a likely reversal, and leaves it as it is" with scenarios {
  stdout = """
    1.000-1.040 m  1 tray, 2 rows, 8 pixels wide
    1.010-1.040 m  reversal: row B runs left, but meets its neighbors better running right
    To settle a reversal either way: corestrip approve HOLE ROW DIRECTION

    """
  with_hole(reversed_log, () => {
    expect run_command("check h") == CommandResult { exit_code: 1, stdout }
    _ = run_command("export h -o a.ppm")
    expect pixel(saved("a.ppm"), 0, 10) == [39, 0, 1]
    expect saved("h/log.txt") == reversed_log.bytes
  })
}

test "a clash comes after an overrun at its depth, and before a reversal" with scenarios {
  other_tray = "tray 2.ppm\nrow C 0 0 10 8 right\ndepth 2\ndepth 1.010 at 10"
  with_hole("{reversed_log}\n{other_tray}", () => {
    lines = run_command("check h").stdout.lines().filter(line => line.starts_with("1.010-"))
    expect lines.map(line => line.words().get(2)) == ["overrun:", "clash:", "reversal:"]
  })
}

test "a mislabeled tray doesn't hide a reversal in another" with scenarios {
  log = "resolution 100\ntray a.pgm\nrow A 0 0 10 2 right\ndepth 1.000\nrow B 0 2 10 2 right\n"
    + "row C 0 4 10 2 right\ntray b.pgm\nrow D 0 0 10 2 right\ndepth 1.050\nrow E 0 2 10 2 right"
  stdout = """
    1.000-1.300 m  2 trays, 5 rows, 2 pixels wide
    1.050-1.100 m  overlap: 0.050 m claimed by row A at 5..10 (shown) and row D at 0..5
    1.100-1.150 m  overlap: 0.050 m claimed by row B at 0..5 (shown) and row D at 5..10
    1.100-1.200 m  reversal: row B runs right, but meets its neighbors better running left
    1.150-1.200 m  overlap: 0.050 m claimed by row B at 5..10 (shown) and row E at 0..5
    1.200-1.250 m  overlap: 0.050 m claimed by row C at 0..5 (shown) and row E at 5..10
    To settle a reversal either way: corestrip approve HOLE ROW DIRECTION

    """
  with_hole(log, () => {
    rows = ["aaaaa00000", "zzzzz00000", "zzzzzPPPPP"].map(line => line.repeat(2))
    write_file("h/a.pgm", "P5 10 6 255\n{rows.join("")}")
    write_file("h/b.pgm", gray_picture(10, 4))
    expect run_command("check h") == CommandResult { exit_code: 1, stdout }
  })
}

test "check says how many rows it couldn't compare" with scenarios {
  with_hole("{reversed_log}\ndepth 2", () => {
    result = run_command("check h")
    expect result.exit_code == 0
    expect result.stdout.ends_with("Not checked for reversal: 2 rows with no neighbor to meet.\n")
  })
}
