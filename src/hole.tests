import file_details
import system { FakeDisk }
import tasks
import ./keeping
import ./plain_log

fn disk() -> FakeDisk {
  var disk = FakeDisk.new()
  disk.files["h/t.ppm"] = copy "P6 3 2 255\naaabbbcccdddeeefff".bytes
  disk
}

with Fs, Disk, FileInfo, FileControl = disk()

fn open_with(tray: Str, rect: Str) -> Hole {
  io.save("h/log.txt", plain_log.of_rows("row A {rect} right\ndepth 0", picture: tray))
  open("h")
}

test "a crop has just its rectangle's pixels" {
  rect = Rect { left: 1, top: 0, right: 3, bottom: 2 }
  expect open_with("t.ppm", "0 0 3 2").crop(0, [rect]) == "bbbccceeefff".bytes
}

test "rectangles come in the order asked for, even if they overlap" {
  rects = [
    Rect { left: 2, top: 0, right: 3, bottom: 2 },
    Rect { left: 0, top: 0, right: 3, bottom: 1 },
  ]
  expect open_with("t.ppm", "0 0 3 2").crop(0, rects) == "cccfffaaabbbccc".bytes
}

test "a long header is read, wherever the first try cuts it" {
  comment = "x".repeat(each(495..515))
  io.save("h/t.ppm", "P5 #{comment}\n1 1 2550\n\t\t")
  expect open_with("t.ppm", "0 0 1 1").pictures[0].header.max_sample == 2550
}

test "a picture that shrinks after it's opened is noticed" {
  hole = open_with("t.ppm", "0 0 3 2")
  io.save("h/t.ppm", "P6 3 2 255\naaabbbcccdddeeeff")
  expect hole.crop(0, [hole.strip.log.rows[0].cut.rect]) fails BadInput {
    message: "h/t.ppm is cut short",
  }
}

test "a picture that's replaced by a wider one after it's opened is noticed" {
  hole = open_with("t.ppm", "0 0 3 2")
  io.save("h/t.ppm", "P6 4 2 255\naaabbbccc...dddeeefff...")
  expect hole.crop(0, [hole.strip.log.rows[0].cut.rect]) fails BadInput {
    message: "h/t.ppm changed while it was being read",
  }
}

type Side = Int where 1 <= it <= 4

test "however a picture changes, it is no longer cropped" (
  width: Side,
  height: Side,
  is_gray: Bool,
  is_in_place: Bool,
) {
  hole = open_with("t.ppm", "0 0 3 2")
  _ = tasks.sleep(1s)  // A change within one tick of the disk's clock may not show.
  file = "P{if is_gray { 5 } else { 6 }} {width} {height} 255\n"
    + "x".repeat(width * height * (if is_gray { 1 } else { 3 }))
  if is_in_place { io.open_to_write("h/t.ppm").write_at(0, file) } else { io.save("h/t.ppm", file) }

  expect hole.crop(0, [hole.strip.log.rows[0].cut.rect]) fails BadInput { .. }
}

test "pictures that can't be used are named" {
  expect open_with("t.ppm", each("1 0 3 2", "0 1 3 2")) fails BadInput {
    message: "h/log.txt:3: row A is outside its picture, which is 3 by 2",
  }

  expect open_with("../t.ppm", "0 0 1 1") fails BadInput {
    message: "h/log.txt:2: a picture has to be in the hole's folder",
  }

  expect open_with("log.txt", "0 0 1 1") fails BadInput {
    message: "h/log.txt isn't a binary PPM or PGM picture",
  }

  expect open_with("u.ppm", "0 0 1 1") fails BadInput { message: "h/u.ppm: no such file or folder" }
}

test "a dot for a folder makes no difference to which picture is read or refused" {
  io.copy_file("h/t.ppm", "t.ppm")
  Fs.files["h/.s/t.ppm"] = copy "P5 1 1 255\nz".bytes
  (start, middle) = (each("", "./", "././"), each("/", "/./"))
  expect open_with("{start}t.ppm", "0 0 1 1").pictures[0].header.width == 3
  expect open_with("{start}.s{middle}t.ppm", "0 0 1 1").pictures[0].header.width == 1
  for outside in ["{start}..{middle}t.ppm", "{start}.s{middle}../../t.ppm", "{middle}here/t.ppm"] {
    expect open_with(outside, "0 0 1 1") fails BadInput {
      message: "h/log.txt:2: a picture has to be in the hole's folder",
    }
  }

  expect open_with("t.ppm\ntray {start}./t.ppm", "0 0 1 1") fails BadInput {
    message: "h/log.txt:3: {start}./t.ppm is the same file as t.ppm on line 2",
  }
}

test "two trays can't share a picture by giving it two names" {
  if each(false, true) {
    file_details.make_symlink("t.ppm", "h/u.ppm")
  } else {
    file_details.make_hard_link("h/t.ppm", "h/u.ppm")
  }

  expect open_with("t.ppm\ntray u.ppm", "0 0 3 2") fails BadInput {
    message: "h/log.txt:3: u.ppm is the same file as t.ppm on line 2",
  }
}

test "the hole's own files are known by any of their names" {
  hole = open_with("t.ppm", "0 0 3 2")
  file_details.make_symlink("h/t.ppm", "picture")
  file_details.make_symlink("h/log.txt", "log")
  file_details.make_hard_link("h/t.ppm", "hard")
  io.copy_file("h/t.ppm", "copy")
  for name in ["picture", "log", "hard"] {
    expect keeping.refuse_own_file(hole, "./{name}") fails BadInput {
      message: "./{name} is one of the hole's own files",
    }
  }

  for name in ["copy", "missing"] { expect keeping.refuse_own_file(hole, "./{name}") succeeds }
}
