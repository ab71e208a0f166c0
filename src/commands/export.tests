// What `export` saves, and what it refuses to.
import server/scenarios { CommandResult, check_all_or_nothing, run_command, write_file }
import /src/main { pixel, printed, refused, sample_log, saved, tray_picture, with_hole, with_rows }

test "export saves the whole strip, and reports its overlaps" with scenarios {
  with_hole(sample_log, () => {
    expect run_command("export h -o all.ppm") == CommandResult {
      stdout: "5.000-5.130 m  saved, 68 by 130 pixels\n",
      stderr: "5.080-5.086 m  overlap: 0.006 m claimed by row B at 2..8 (shown) and row C at 0..6\n",
    }

    file = saved("all.ppm")
    expect pixel(file, 0, 0) == [2, 12, 1]
    expect pixel(file, 11, 28) == [20, 1, 1]
    expect pixel(file, 1, 46) == [37, 15, 1]
    expect pixel(file, 0, 86) == [0, 6, 2]
    expect pixel(file, 1, 129) == [29, 3, 2]
  })
}

test "a range starts at the depth asked for, even outside the core" with scenarios {
  with_hole(sample_log, () => {
    expect run_command("export h -o a.ppm --from 4.99 --to 5.08")
      == CommandResult { stdout: "4.990-5.080 m  saved, 68 by 90 pixels\n" }
    expect pixel(saved("a.ppm"), 0, 9) == [255, 255, 255]
    expect pixel(saved("a.ppm"), 0, 10) == [2, 12, 1]
    expect run_command("export h -o a.ppm --from 6") == refused("the range 6.000-5.130 m is empty")
    expect run_command("export h -o a.ppm --from -1").exit_code == 2
  })
}

test "the file's name chooses its format" with scenarios {
  with_hole(sample_log, () => {
    expect run_command("export h -o a.png").exit_code == 0
    expect saved("a.png")[1..4] == "PNG".bytes
    expect run_command("export h -o a.jpg") == refused("--out has to end in .png or .ppm")
  })
}

test "an export never replaces an input" with scenarios {
  with_hole(sample_log, () => {
    expect run_command("export h -o ./h/2.ppm")
      == refused("./h/2.ppm is one of the hole's own files")
    expect run_command("export h -o h/log.txt").exit_code == 2
    expect saved("h/2.ppm") == tray_picture(2)
    expect run_command("export h -o h/strip.ppm").exit_code == 0
    expect run_command("export h -o missing/strip.ppm").exit_code == 3
  })
}

test "a logged picture is refused as the hole's own, whatever its name ends in" with scenarios {
  with_rows((10, 2), "row A 0 0 10 2 right\ndepth 1.000", () => {
    before = saved("h/a.pgm")
    expect run_command("export h -o h/a.pgm") == refused("h/a.pgm is one of the hole's own files")
    expect saved("h/a.pgm") == before
  })
}

test "an export never replaces a photograph that isn't in the log yet" with scenarios {
  with_hole(sample_log, () => {
    write_file("h/new/3.ppm", tray_picture(3))
    expect run_command("export h -o h/new/3.ppm")
      == refused("h/new/3.ppm is a picture in the hole's folder, so it can't be replaced")
    expect saved("h/new/3.ppm") == tray_picture(3)
  })
}

test "an export that can't fit is refused with both sizes, and the old file stays" with scenarios {
  with_hole(sample_log, () => {
    write_file("a.ppm", "old".repeat(10_000))
    scenarios.main_host().edit_disk((edit disk) => { disk.free_bytes = 20_000 })
    expect run_command("export h -o a.ppm") == CommandResult {
      exit_code: 3,
      stderr: "corestrip: a.ppm would take 26,534 bytes, but its disk has only 20,000 free\n",
    }

    expect saved("a.ppm") == "old".repeat(10_000).bytes
  })
}

test "whatever fails, an export is whole or not there" with scenarios {
  with_hole(sample_log, () => check_all_or_nothing("export h -o a.ppm --to 5.01"))
}

test "export's help says what each option does" with scenarios {
  help = """
    usage: corestrip export [options] HOLE
    save a range of depths as a picture
      -o, --out FILE   the .png or .ppm file to write (required)
      --from METERS    the depth to start at, if not the top of the core (0 to 100000)
      --to METERS      the depth to end at, if not the bottom of the core (0 to 100000)
      --shrink N       keep one pixel in N each way (1 to 1000) (1 by default)
      --column METERS  cut the range into columns of this length, side by side (0 to 100000)
      --margin N       cut each row N tray pixels wider on both sides (0 to 1000) (0 by default)
      -h, --help
    """
  with_hole(sample_log, () => { expect run_command("export --help") == printed(help) })
}
