// What `trace` says of a full-size strip.
import server/scenarios { run_command }
import /src/main { not_rock, pixel, printed, refused, sample_log, saved, with_hole }

test "trace names the tray pixel that an exported pixel was copied from" with scenarios {
  with_hole(sample_log, () => {
    _ = run_command("export h -o a.ppm --from 5.01")
    for (y, row) in [(0, "A"), (40, "B"), (72, "B"), (76, "C"), (119, "D")] {
      color = pixel(saved("a.ppm"), 3, y)
      expect run_command("trace h 3 {y} --from 5.01").stdout
        == "5.{(10 + y).zero_pad(3)} m  row {row}, at x {color[0]}, y {color[1]} in {color[2]}.ppm\n"
    }
  })
}

test "trace says when a pixel isn't rock" with scenarios {
  with_hole(sample_log, () => {
    expect run_command("trace h 0 18") == not_rock("5.018", "the loss recorded on line 5")
    expect run_command("trace h 0 62") == not_rock("5.062", "a gap, going by the markers")
    expect run_command("trace h 0 50") == not_rock("5.050", "outside the core")
    expect run_command("trace h 12 0") == not_rock("5.000", "outside the core")
    expect run_command("trace h 0 130") == not_rock("5.130", "outside the core")
    expect run_command("trace h 0 100000000000") == refused("no picture is that tall")
  })
}

test "trace's help words the same options as those of an export that's been made" with scenarios {
  help = """
    usage: corestrip trace [options] HOLE X Y
    say where an exported pixel came from
      --from METERS    the depth that the export started at, if not the top of the core (0 to 100000)
      --to METERS      the depth that it ended at, if not the bottom of the core (0 to 100000)
      --shrink N       how much it was shrunk (1 to 1000) (1 by default)
      --column METERS  the length of its columns, if it had any (0 to 100000)
      --margin N       how many tray pixels wider its rows were cut on both sides (0 to 1000) (0 by default)
      -h, --help
    """
  with_hole(sample_log, () => { expect run_command("trace --help") == printed(help) })
}
