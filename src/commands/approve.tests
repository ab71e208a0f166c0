// `approve`, and what the other commands do after it.
import server/scenarios {
  CommandResult, check_all_or_nothing, check_concurrent, read_file_bytes, run_command, write_file,
}
import /src/main {
  pixel, printed, refused, reversed_log, saved, tray_picture, with_hole, with_rows,
}

test "an approval adds one line to the log, and trace then follows it" with scenarios {
  with_rows((10, 4), "row A 0 0 10 2 right\n  depth 1.000\nrow B 0 2 10 2 right\n", () => {
    before = saved("h/log.txt")
    expect run_command("approve h B left") == printed("row B runs left")
    expect saved("h/log.txt") == concat([before, "approve B left\n"])
    expect run_command("trace h 0 10") == printed("1.100 m  row B, at x 9, y 2 in a.pgm")
  })
}

test "an approved reversal is drawn and traced, and no longer flagged" with scenarios {
  with_hole(reversed_log, () => {
    expect run_command("approve h B right") == CommandResult { stdout: "row B runs right\n" }
    expect saved("h/log.txt") == "{reversed_log}\napprove B right\n".bytes
    expect run_command("check h").exit_code == 0
    _ = run_command("export h -o a.ppm")
    expect pixel(saved("a.ppm"), 0, 10) == [10, 7, 1]
    expect run_command("trace h 0 10").stdout == "1.010 m  row B, at x 10, y 7 in 1.ppm\n"
  })
}

test "an approved reversal doesn't count a loss twice" with scenarios {
  rows =
    "row A 0 0 10 2 right\ndepth 1.000\nlost 0.050 at 5\ndepth 1.100 at 5\nrow B 0 2 10 2 right"
  stdout = """
    1.000-1.250 m  1 tray, 2 rows, 2 pixels wide
    1.050-1.100 m  lost: 0.050 m, recorded on line 5

    """
  with_rows((10, 4), "{rows}\napprove A left", () => {
    expect run_command("check h") == CommandResult { stdout }
  })
}

test "an approved reversal keeps a loss before its marker, with a block between them"
    with scenarios {
  row = "row A 0 0 10 2 right\ndepth 1.000\nlost 0.050 at 4\nskip 4..6\ndepth 1.090 at 6"
  with_rows((10, 2), "{row}\napprove A left", () => {
    expect run_command("trace h 0 9") == printed("1.090 m  row A, at x 3, y 0 in a.pgm")
  })
}

test "approving the logged direction dismisses the flag" with scenarios {
  with_hole(reversed_log, () => {
    expect run_command("approve h B left").exit_code == 0
    expect run_command("check h").exit_code == 0
    expect run_command("trace h 0 10").stdout == "1.010 m  row B, at x 39, y 0 in 1.ppm\n"
  })
}

test "a refused approval leaves the log alone" with scenarios {
  with_hole(reversed_log, () => {
    expect run_command("approve h Z left") == refused("there's no row named Z")
    expect run_command("approve h B up") == refused("row B can only run left or right")
    expect saved("h/log.txt") == reversed_log.bytes
  })
}

test "an approval doesn't make a log, or change one that can't be read" with scenarios {
  with_hole("{reversed_log}\nrubble", () => {
    expect run_command("approve h B right")
      == refused("h/log.txt:6: expected resolution, tray, row, depth, lost, skip or approve")
    expect saved("h/log.txt") == "{reversed_log}\nrubble".bytes

    write_file("h/log.txt", [0xff])
    expect run_command("approve h B right").exit_code == 2
    expect saved("h/log.txt") == [0xff]

    write_file("empty/1.ppm", tray_picture(1))
    expect run_command("approve empty B right") == refused("empty/log.txt: no such file or folder")
    expect read_file_bytes("empty/log.txt") is none
  })
}

test "approving in a hole that isn't there is bad input" with scenarios {
  with_hole(reversed_log, () => {
    expect run_command("approve x B right") == refused("x/log.txt: no such file or folder")
  })
}

test "whatever fails, an approval is whole or not there" with scenarios {
  with_hole(reversed_log, () => check_all_or_nothing("approve h B right"))
}

table Concurrent | arguments: Str {
  reverse_a      | "approve h A left"
  reverse_b      | "approve h B right"
  check          | "check h"
}

test "two commands at once act as if one ran after the other" (
  first: Concurrent,
  second: Concurrent,
) with scenarios {
  with_hole(reversed_log, () => check_concurrent(first.arguments, second.arguments))
}
