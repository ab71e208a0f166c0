import file_details
import sim
import system { FakeDisk }
import tasks
import ./plain_log
import ./plain_png
import ./sheet { Sheet }

// Two trays of 8-bit and 16-bit pixels, with every direction, a loss and an overlap: 101 lines.
fn disk() -> FakeDisk {
  var disk = FakeDisk.new()
  disk.files["h/1.ppm"] = concat(["P6 30 30 255\n", List.filled_by(2700, i => u8(i % 251))])
  disk.files["h/2.ppm"] = concat(["P6 30 30 65000\n", List.filled_by(5400, i => u8(i % 241))])
  disk.files["h/log.txt"] = copy """
    resolution 1000
    tray 1.ppm
    row A 0 0 30 17 right
      depth 5
      lost 0.004 at 20
    row B 3 20 27 9 left
    tray 2.ppm
    row C 0 0 12 30 down
      depth 5.051
    row D 20 3 10 20 up
    """.bytes
  disk
}

with Fs, Disk, FileInfo, FileControl = disk()

// `blank` is how many lines to add above the core, and below it.
fn whole_plate(opened: Hole, blank: Int) -> Plate {
  Plate(Sheet(opened.strip, opened.strip.top() - blank, opened.strip.bottom() + blank))
}

fn save_in_bands(opened: Hole, format: Format, out: Path, band_lines: Int = 8, blank: Int = 0) {
  plate = whole_plate(opened, blank)
  save(opened, plate, format, out, 3 * plate.width * band_lines)
}

fn plain_file(opened: Hole, format: Format, band_lines: Int = 8, blank: Int = 0) -> List<u8> {
  plain_file_of(opened, whole_plate(opened, blank), format, band_lines)
}

// The plain version draws the whole picture at once, and copies its bands into the file in turn.
fn plain_file_of(opened: Hole, plate: Plate, format: Format, band_lines: Int) -> List<u8> {
  stride = 3 * plate.width
  pixels =
    plate.draw(opened.strip, 0, plate.height, (tray, rect) => opened.crop(tray, [rect])).bytes
  if format is :ppm {
    return concat([netpbm.header_text(plate.width, plate.height), pixels])
  }

  var file = png.start(u32(plate.width), u32(plate.height), u32(1000 / plate.shrink))
  var all_sums = Sums {}
  for band in pixels.chunks(band_lines * stride) {
    (chunk, sums) = plain_png.band(band, stride)
    file.extend(chunk)
    all_sums = all_sums.join(sums)
  }

  file + png.end(all_sums)
}

test "bands of any size make the plain version's file, also through a link" {
  opened = hole.open("h")
  (format, band_lines) = (each(Format.all), each(8, 9, 17, 50, 100, 101, 500))
  if each(false, true) { file_details.make_symlink("real", "out") }
  save_in_bands(opened, format, "out", band_lines)
  expect io.read("out") == plain_file(opened, format, band_lines)
}

test "bands that are drawn in two parts make the plain version's file" {
  opened = hole.open("h")
  (format, band_lines) = (each(Format.all), each(512, 555, 601, 700))
  save_in_bands(opened, format, "out", band_lines, blank: 250)
  expect io.read("out") == plain_file(opened, format, band_lines, blank: 250)
}

test "a plate in columns makes the plain version's file, shrunk or not" {
  opened = hole.open("h")
  (format, columns) =
    (each(Format.all), plate.in_columns(opened.strip, 5000, 5101, each(1, 2, 4), 45_500))
  if each(false, true) { file_details.make_symlink("real", "out") }
  save(opened, columns, format, "out", band_bytes: 0)
  expect io.read("out") == plain_file_of(opened, columns, format, 8)
}

test "a link stays a link" {
  file_details.make_symlink("real", "out")
  save_in_bands(hole.open("h"), :ppm, "out")
  expect io.stat_no_follow("out")?.kind == :link
}

test "in whatever order the cores run, and whatever fails, the file is the old one or the new" {
  opened = hole.open("h")
  expected = plain_file(opened, :png, 20)
  io.save("out", "old")
  var is_saved = false
  simulate(() => {
    is_saved = {
      save_in_bands(opened, :png, "out", 20)
      true
    } catch _ {
      false
    }
  })

  Disk.restart(Sim.below(9))
  expect Fs.files["out"] == expected or (not is_saved and Fs.files["out"] == "old".bytes)
}

test "whenever an export is canceled, the file is the old one or the new, and no draft is left" {
  opened = hole.open("h")
  expected = plain_file(opened, :png, 20)
  io.save("real", "old")
  file_details.make_symlink("real", "link")
  out: Path = if each(false, true) { "link" } else { "real" }
  (turns, pause) = (each(0..8), each(0s, 1ms, 1s))
  var is_saved = false
  simulate(only: [], () => {
    is_saved = {
      tasks.cancel_when(
        () => save_in_bands(opened, :png, out, 20),
        () => {
          for _ in 0..turns { _ = tasks.sleep(pause) }
        },
      )

      true
    } catch _ {
      false
    }
  })

  expect Fs.files["real"] == expected or (not is_saved and Fs.files["real"] == "old".bytes)
  expect io.list_names(".") == ["h", "link", "real"]
}

test "a picture that's put in the hole while an export is written isn't replaced" {
  (opened, picture) = (hole.open("h"), "P5 1 1 255\na")
  file_details.make_symlink("h/new", "link")
  out: Path = if each(false, true) { "link" } else { "h/new" }
  expect tasks.all(
    () => save_in_bands(opened, :png, out),
    () => {
      while not Fs.files.any((name, _) => name.starts_with("h/.")) { _ = tasks.yield_now() }
      Fs.files["h/new"] = copy picture.bytes
    },
  ) fails BadInput { .. }

  expect io.read("h/new") == picture.bytes
  expect io.list_names("h") == ["1.ppm", "2.ppm", "log.txt", "new"]
}

test "of two bad pictures the first is named, and no draft is left" {
  opened = hole.open("h")
  io.save("h/1.ppm", Fs.files["h/1.ppm"][..2000])
  io.remove("h/2.ppm")
  simulate(only: [], () => {
    expect save_in_bands(opened, :png, "out") fails BadInput {
      message: "h/1.ppm changed while it was being read",
    }
  })

  expect io.list_names(".") == ["h"]
}

test "a disk that fills up with no warning leaves the old file, and no draft" {
  opened = hole.open("h")
  io.save("out", "old")
  Fs.free_bytes = each(0, 5000, 20_000)
  Disk.free_space.answer_next(each(:failed(:unsupported), :ok(1_000_000)))
  expect save_in_bands(opened, :ppm, "out") fails io.Error { reason: :full, .. }
  expect io.read("out") == "old".bytes and io.list_names(".") == ["h", "out"]
}

table Output   | is_link: Bool | has_old_file: Bool {
  new_file     | false         | false
  old_file     | false         | true
  link         | true          | true
  link_to_none | true          | false
}

const old_size = 100_000  // more than any of these exports

// Returns the path to export to. The file itself is always far/real.
fn prepare(output: Output) -> Path {
  io.make_folders("far")
  if output.has_old_file { Fs.files["far/real"] = List.filled(old_size, u8(7)) }
  if not output.is_link { return "far/real" }
  file_details.make_symlink("far/real", "next")
  file_details.make_symlink("next", "out")
  "out"
}

type Spare = Int where -10_000 <= it <= 10_000

test "an export is saved if it fits, to the byte, and otherwise writes nothing" (
  spare: Spare,
  blank: u8,
) {
  opened = hole.open("h")
  (format, output) = (each(Format.all), each(Output.all))
  out = prepare(output)
  expected = plain_file(opened, format, 50, blank / 8)
  free = expected.size + each(spare, -1, 0)
  Fs.free_bytes = free
  if free >= expected.size {
    save_in_bands(opened, format, out, 50, blank / 8)
    expect Fs.files["far/real"] == expected
    return
  }

  expect save_in_bands(opened, format, out, 50, blank / 8) fails drafts.NoRoom {
    path: "{out}",
    size: expected.size,
    free,
  }

  expect Disk.write_at never called and Disk.reserve never called
  expect io.list("far").map(entry => entry.stat.size)
    == if output.has_old_file { [old_size] } else { [] }
}

test "where the system can't say how much is free, an export is tried" {
  opened = hole.open("h")
  out = prepare(each(Output.all))
  Disk.free_space.answer_next(:failed(each(:unsupported, :other)))
  save_in_bands(opened, :png, out)
  expect Fs.files["far/real"] == plain_file(opened, :png)
}

test "a draft that a kill left doesn't keep the next export from fitting" {
  opened = hole.open("h")
  out = prepare(each(Output.all))
  :ok(folder) = Disk.open_to_change(:path("far/real")) else panic("no folder")
  :ok(draft) = Disk.draft(folder, "real", :writable, none) else panic("no draft")
  expect Disk.reserve(draft, 0, old_size) is :done
  Disk.kill_process()

  Fs.free_bytes = 0
  save_in_bands(opened, :png, out)
  expect Fs.files["far/real"] == plain_file(opened, :png)
}

test "a disk that's too full for an empty draft gets the same refusal" {
  opened = hole.open("h")
  out = prepare(each(Output.all))
  Fs.free_bytes = 0
  for _ in 0..2 { Disk.draft.answer_next(:failed(:full)) }
  expect save_in_bands(opened, :png, out) fails drafts.NoRoom { free: 0, .. }
}

test "a range that's too long for a PNG is refused before anything is written" {
  opened = hole.open("h")
  expect save(opened, Plate(Sheet(opened.strip, 0, 1 << 31)), :png, "out") fails BadInput {
    message: "the range is too long for a PNG, so export it in parts",
  }

  expect io.list_names(".") == ["h"]
}

test "the longest range of the widest strip is refused as a PPM before anything is written" {
  Fs.files["h/1.ppm"] = concat(["P5 1000000 1 255\n", List.filled(1_000_000, u8(0))])
  io.save("h/log.txt", plain_log.of_rows("row A 0 0 1000000 1 down\ndepth 0", 1_000_000, "1.ppm"))
  opened = hole.open("h")
  expect save(opened, Plate(Sheet(opened.strip, 0, 100_000_000_000)), :ppm, "out") fails BadInput {
    message: "the range is too long for a PPM, so export it in parts",
  }

  expect io.list_names(".") == ["h"]
}

test "a sheet of any size is refused as too long, or gets as far as the disk" (
  format: Format,
  width: canvas.Width,
  ends: (Line, Line),
) {
  if ends.0 == ends.1 { return }
  opened = hole.open("h")
  sheet = Sheet { ..Sheet(opened.strip, min(ends.0, ends.1), max(ends.0, ends.1)), width }
  Fs.free_bytes = 0
  if sheet.height() < 1 << 31 {
    expect save(opened, Plate(sheet), format, "out") fails drafts.NoRoom { free: 0, .. }
  } else {
    expect save(opened, Plate(sheet), format, "out") fails BadInput { .. }
  }
}
