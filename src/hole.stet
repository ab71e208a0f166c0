// A hole's folder, which has its log and its tray pictures.
import io
import system { Disk }
import ./core_log { CoreLog, Mistake, Tray }
import ./geometry { Rect }
import ./netpbm { Header }
import ./spans { Span }
import ./strip { Strip }

// Every row is known to lie inside its picture. There's a picture for each of the log's trays.
pub type Hole { pub readonly strip: Strip, log_path: Path, pictures: List<Picture> }

// `identity` is the file's device and inode, which are the same for all of its names.
type Picture { path: Path, header: Header, identity: (Int, Int) }

// Input that can't be used, with the message for the user.
pub data BadInput { message: Text }

pub fn log_path(folder: Path) -> Path { "{folder}/log.txt" }

pub fn explain(folder: Path, mistake: Mistake) -> BadInput {
  BadInput { message: "{log_path(folder)}:{mistake.log_line}: {mistake.message}" }
}

// Reads the log, and only the header of each picture.
pub fn open(folder: Path) -> Hole {
  text = io.read_text(log_path(folder)) catch e { fail BadInput { message: e.unquoted() } }
  open_logged(folder, core_log.parse(text)) catch Mistake(mistake) { fail explain(folder, mistake) }
}

fn open_logged(folder: Path, take log: CoreLog) -> Hole {
  pictures = log.trays.map(tray => open_picture(folder, tray))
  refuse_shared_pictures(log.trays, pictures)
  for row in log.rows {
    header = pictures[row.tray].header
    if not header.holds(row.cut.rect) {
      message = "row {row.name} is outside its picture, which is {header.width} by {header.height}"
      fail Mistake { log_line: row.log_line, message }
    }
  }

  Hole { strip: Strip(log), log_path: log_path(folder), pictures }
}

fn open_picture(folder: Path, tray: Tray) -> Picture {
  path = folder.inside(tray.picture) else fail Mistake {
    log_line: tray.log_line,
    message: "a picture has to be in the hole's folder",
  }

  (header, stat) = reading(path, file => (header_of(file), file.stat()))
  Picture { path, header, identity: (stat.device, stat.inode) }
}

// A link, or a disk that ignores case, gives a picture a second name. Its rock could then be in the
// strip twice.
fn refuse_shared_pictures(trays: [Tray], pictures: [Picture]) {
  claim succeeds == every j in 0..pictures.size {
    every i in 0..j { pictures[i].identity != pictures[j].identity }
  }

  var first_user = Map<(Int, Int), Int>()
  for index, picture in pictures {
    invariant every identity, i in first_user {
      0 <= i < index and pictures[i].identity == identity
    }

    if first_user.get(picture.identity) is some(earlier) {
      prove pictures[earlier].identity == pictures[index].identity
      (tray, other) = (trays[index], trays[earlier])
      message = "{tray.picture} is the same file as {other.picture} on line {other.log_line}"
      fail Mistake { log_line: tray.log_line, message }
    }

    first_user[picture.identity] = index
  }
}

fn header_of(file: io.File) -> Header {
  header_within(file, netpbm.usual_header_bytes) catch netpbm.BadPicture(_) {
    header_within(file, netpbm.max_header_bytes)
  }
}

fn header_within(file: io.File, max_bytes: Size) -> Header {
  var start = List.filled(max_bytes, u8(0))
  size = file.read_at(0, edit start)
  netpbm.read_header(start[..size], file.size())
}

// Reports whether saving to `path` would replace the log or a picture.
pub fn Hole.has_file(self, path: Path) -> Bool {
  io.is_same_file(path, @log_path) or @pictures.any(picture => io.is_same_file(path, picture.path))
}

// Returns the red, green and blue bytes of some parts of a tray: the first line by line, then the
// next. Asking for both ends of a row at once is faster, since in the file one line's end is close
// to the next line's start.
pub fn Hole.crop(self, tray: Int, rects: [Rect]) -> List<u8> {
  picture = @pictures[tray]
  header = picture.header
  var lines = List<Span>(), to = 0
  for rect in rects {
    size = rect.width() * header.pixel_bytes()
    for y in rect.top..rect.bottom {
      lines.push(Span { at: header.offset(rect.left, y), size, to })
      to += size
    }
  }

  lines.sort_by(line => line.at)
  reading(picture.path, file => {
    var stored = List.filled(to, u8(0))
    spans.gather(lines, edit stored, (at, edit into) => read_whole(file, at, edit into))
    header.to_rgb(stored)
  })
}

// `File.read_at` would get ready to let other tasks run, which adds a tenth to a short read.
fn read_whole(file: io.File, at: Size, edit into: [u8]) {
  match Disk.read_at(file.handle, at, edit into) {
    :ok(size) => if size < into.size { fail netpbm.BadPicture.cut_short }
    :failed(reason) => fail file.error(reason)
  }
}

// Opens a picture, and words any failure to read it.
fn reading<T: Owned>(path: Path, f: fn(io.File) -> T fails io.Error | netpbm.BadPicture) -> T {
  f(io.open(path)) catch e {
    message = match e {
      io.Error(error) => error.unquoted()
      netpbm.BadPicture(reason) => "{path} {reason.message}"
    }

    fail BadInput { message }
  }
}
