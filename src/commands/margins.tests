// `export` and `trace` with --margin.
import server/scenarios { read_file_bytes, run_command, write_file }
import /src/main { not_rock, printed, refused, saved, with_hole, with_rows }

const spaced_rows = "row A 1 2 10 4 right\ndepth 1.000\nlost 0.020 at 6\nrow B 1 11 10 2 left"

// It has every direction, a reversal, a block, a loss, a gap and an overlap. Each row is logged
// `extra` pixels wider on both sides.
fn roomy_log(extra: Int) -> Text {
  """
    resolution 1000
    tray 1.ppm
    row A 2 {3 - extra} 36 {9 + 2 * extra} right
      depth 5
      lost 0.010 at 20
    row B 2 {18 - extra} 36 {6 + 2 * extra} left
      depth 5.070 at 18..22
    tray 2.ppm
    row C {3 - extra} 0 {12 + 2 * extra} 30 down
      depth 5.080
    row D {27 - extra} 3 {10 + 2 * extra} 20 down
    approve D up
    """
}

test "a margin widens the strip, and is traced as the rest of its row is" with scenarios {
  with_rows((12, 16), spaced_rows, () => {
    expect run_command("export h -o s.png --margin 2")
      == printed("1.000-1.220 m  saved, 64 by 22 pixels")
    expect run_command("trace h 7 3 --margin 2") == printed("1.030 m  row A, at x 4, y 0 in a.pgm")
    expect run_command("trace h 1 12 --margin 2")
      == printed("1.120 m  row B, at x 10, y 9 in a.pgm")
    expect run_command("trace h 7 5 --margin 2") == not_rock("1.050", "the loss recorded on line 5")
    expect run_command("trace h 71 1 --shrink 2 --column 0.1 --margin 1")
      == printed("1.120 m  row B, at x 10, y 13 in a.pgm")
  })
}

test "an export with a margin is the one that widening every row in the log gives" with scenarios {
  out = each("a.png", "a.ppm")
  view = each("", "--from 4.99 --to 5.085", "--shrink 2", "--shrink 5 --column 0.045")
  with_hole(roomy_log(0), () => {
    result = run_command("export h -o {out} --margin 3 {view}")
    file = saved(out)
    expect saved("h/log.txt") == roomy_log(0).bytes
    expect result.stderr == run_command("export h -o {out} {view}").stderr

    write_file("h/log.txt", roomy_log(3))
    expect result == run_command("export h -o {out} {view}")
    expect file == saved(out)
  })
}

test "a margin of 0 is the picture that there is with none" with scenarios {
  with_rows((12, 16), spaced_rows, () => {
    expect run_command("export h -o s.ppm --margin 0")
      == printed("1.000-1.220 m  saved, 60 by 22 pixels")
    _ = run_command("export h -o t.ppm")
    expect saved("s.ppm") == saved("t.ppm")
  })
}

test "a reversed upright row's margin may reach both edges of its picture" with scenarios {
  with_rows((9, 10), "row A 3 0 3 10 down\ndepth 1.000\napprove A up", () => {
    expect run_command("trace h 0 2 --margin 3") == printed("1.020 m  row A, at x 8, y 7 in a.pgm")
  })
}

test "the first row that a margin takes outside its picture is named, whatever the range"
    with scenarios {
  command = each("export h -o s.png", "trace h 0 0")
  with_rows((12, 12), "row A 1 2 10 2 right\ndepth 1.000\nrow B 1 9 10 2 right", () => {
    outside = "would be outside its picture, which is 12 by 12"
    expect run_command("{command} --to 1.05 --margin 2")
      == refused("h/log.txt:5: with --margin 2, row B {outside}")
    expect run_command("{command} --margin 1000")
      == refused("h/log.txt:3: with --margin 1000, row A {outside}")
    expect read_file_bytes("s.png") is none
  })
}

test "both commands refuse a margin that would use a tray pixel twice" with scenarios {
  command = each("export h -o s.png", "trace h 0 0")
  with_rows((12, 12), "row A 1 2 10 2 right\ndepth 1.000\nrow B 1 7 10 2 right", () => {
    expect run_command("{command} --margin 2")
      == refused("h/log.txt:5: with --margin 2, row B would share pixels with row A")
    expect read_file_bytes("s.png") is none
    expect run_command("{command} --margin 1").exit_code == 0
  })
}

test "a margin that crowds two rows is refused for a range that shows only one" with scenarios {
  with_rows((10, 11), "row A 0 2 10 2 right\ndepth 1.000\nrow B 0 7 10 2 left", () => {
    expect run_command("export h -o s.png --to 1.05 --margin 2")
      == refused("h/log.txt:5: with --margin 2, row B would share pixels with row A")
    expect read_file_bytes("s.png") is none
  })
}

test "a margin that's out of range is refused" with scenarios {
  (command, margin) = (each("export h -o s.png", "trace h 0 0"), each("-1", "1001", "2.5"))
  with_rows((1, 2003), "row A 0 1001 1 1 right\ndepth 1", () => {
    result = run_command("{command} --margin {margin}")
    expect result.exit_code == 2 and result.stdout == "" and result.stderr.contains("--margin")
    expect read_file_bytes("s.png") is none
    expect run_command("{command} --margin 1000").exit_code == 0
  })
}
