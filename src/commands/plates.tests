// `export` and `trace` with --shrink and --column.
import server/scenarios { CommandResult, read_file_bytes, run_command }
import /src/main { not_rock, pixel, printed, refused, sample_log, saved, with_hole, with_rows }

const row_a = "row A 0 0 24 5 right\ndepth 1.000\n"

fn past_the_end() -> CommandResult {
  CommandResult { exit_code: 1, stdout: "not rock: past the end of the column\n" }
}

test "a shrunk picture is saved and traced" with scenarios {
  with_rows((24, 5), "{row_a}lost 0.010 at 10", () => {
    expect run_command("export h -o p.png --shrink 4")
      == printed("1.000-1.250 m  saved, 58 by 7 pixels")
    expect run_command("trace h 1 3 --shrink 4") == printed("1.120 m  row A, at x 11, y 0 in a.pgm")
    expect run_command("trace h 2 2 --shrink 4") == not_rock("1.100", "outside the core")
    expect run_command("trace h 0 2 --shrink 4 --to 1.1")
      == printed("1.080 m  row A, at x 8, y 4 in a.pgm")
  })
}

test "a group shows its loss before its gap" with scenarios {
  with_rows((24, 5), "{row_a}depth 1.090 at 8\nlost 0.010 at 9", () => {
    expect run_command("trace h 0 2 --shrink 4") == not_rock("1.100", "the loss recorded on line 6")
  })
}

test "trace goes on below the core, unless it's told where the picture ends" with scenarios {
  with_rows((24, 5), "{row_a}lost 0.010 at 10", () => {
    expect run_command("trace h 0 7 --shrink 4") == not_rock("1.280", "outside the core")
    expect run_command("trace h 0 7 --shrink 4 --to 1.25") == past_the_end()
    expect run_command("trace h 0 1 --shrink 4 --from 2") == not_rock("2.040", "outside the core")
    expect run_command("trace h 0 1 --from 2 --to 2") == refused("the range 2.000-2.000 m is empty")
    expect run_command("trace h 0 {1 << 56} --shrink 1000") == refused("no picture is that tall")
    expect run_command("trace h {1 << 56} {1 << 56} --shrink 1000 --to 2") == past_the_end()
  })
}

test "below a short last group, trace goes on by whole groups" with scenarios {
  with_rows((10, 2), "row A 0 0 10 2 right\ndepth 1.000", () => {
    expect run_command("trace h 0 4 --shrink 3") == not_rock("1.120", "outside the core")
  })
}

test "a shrink that's out of range is refused" with scenarios {
  (command, shrink) = (each("export h -o p.png", "trace h 0 0"), each("0", "-1", "1001", "2.5"))
  with_rows((24, 5), row_a, () => {
    result = run_command("{command} --shrink {shrink}")
    expect result.exit_code == 2 and result.stdout == "" and result.stderr.contains("--shrink")
    expect read_file_bytes("p.png") is none
  })
}

test "the limit on height and the check of free space go by the shrunk picture" with scenarios {
  with_hole(sample_log.replace("resolution 1000", "resolution 1000000"), () => {
    scenarios.main_host().edit_disk((edit disk) => { disk.free_bytes = 20_000 })
    expect run_command("export h -o a.ppm --to 4005")
      == refused("the range is too long for a PPM, so export it in parts")
    expect run_command("export h -o a.ppm --to 4005 --shrink 2").stderr
      == "corestrip: a.ppm would take 480,000,000,021 bytes, but its disk has only 20,000 free\n"
    expect run_command("export h -o a.ppm --shrink 1000").exit_code == 0
  })
}

test "a PNG states its true scale to the nearest pixel per meter, unless that's 0" with scenarios {
  with_rows((24, 5), row_a, () => {
    scales = [1, 4, 6, 200, 201].map(shrink => {
      _ = run_command("export h -o p.png --shrink {shrink}")
      file = saved("p.png")
      file.be32((try file.find_bytes("pHYs")) + 4)
    })

    expect scales == [100, 25, 17, 1, none]
  })
}

test "a plate's summary counts its columns, and an overlap in two of them is listed once"
    with scenarios {
  with_rows((24, 5), "{row_a}depth 1.090 at 11\nlost 0.030 at 20", () => {
    expect run_command("export h -o p.ppm --shrink 2 --column 0.1") == CommandResult {
      stdout: "1.000-1.250 m  saved, 197 by 5 pixels in 3 columns\n",
      stderr: "1.090-1.110 m  overlap: 0.020 m claimed by row A at 9..11 (shown) and row A at 11..13\n",
    }

    for (x, y) in [(4, 4), (73, 0)] { expect pixel(saved("p.ppm"), x, y) == [220, 38, 38] }
  })
}

test "one column is the picture that there is with none" with scenarios {
  with_rows((24, 5), "{row_a}lost 0.010 at 10", () => {
    expect run_command("export h -o p.png --column 100000")
      == printed("1.000-1.250 m  saved, 61 by 25 pixels in 1 column")
    _ = run_command("export h -o q.png")
    expect saved("p.png") == saved("q.png")
  })
}

test "a count of over 999 columns is written as plainly as the picture's size" with scenarios {
  with_rows((24, 5), row_a, () => {
    expect run_command("export h -o p.png --from 10 --to 20 --column 0.01")
      == printed("10.000-20.000 m  saved, 76990 by 1 pixels in 1000 columns")
  })
}

test "trace finds a pixel's column, and says when it's past that column's end" with scenarios {
  with_rows((24, 5), "row A 0 0 24 5 left\ndepth 1.000\nlost 0.010 at 14", () => {
    expect run_command("trace h 139 1 --shrink 2 --column 0.075")
      == printed("1.170 m  row A, at x 7, y 2 in a.pgm")
  })

  with_rows((24, 5), "{row_a}lost 0.010 at 10", () => {
    expect run_command("trace h 70 7 --column 0.075") == not_rock("1.070", "outside the core")
    expect run_command("trace h 71 7 --column 0.075") == past_the_end()
  })
}

test "both commands refuse columns that are too short, too many or of no range" with scenarios {
  command = each("export h -o p.png", "trace h 0 0")
  with_rows((24, 5), "{row_a}lost 0.010 at 10", () => {
    for length in ["0.009", "0"] {
      expect run_command("{command} --column {length}")
        == refused("--column is shorter than one line of pixels at full size")
    }

    expect run_command("{command} --column -1").exit_code == 2
    expect run_command("{command} --column 0.01 --to 100000")
      == refused("the picture would be over 2,000,000 pixels wide, so give a longer --column")
    expect run_command("{command} --column 1 --from 2")
      == refused("the range 2.000-1.250 m is empty")
    expect read_file_bytes("p.png") is none
  })
}
