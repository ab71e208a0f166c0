// A hole's folder, which has its log and its tray pictures.
import io
import ./core_log { CoreLog, Mistake, Tray }
import ./geometry { Rect }
import ./netpbm { Header }
import ./strip { Strip }

// Every row is known to lie inside its picture. There's a picture for each of the log's trays.
pub type Hole { pub readonly strip: Strip, log_path: Path, pictures: List<Picture> }

type Picture { path: Path, header: Header }

// Input that can't be used, with the message for the user.
pub data BadInput { message: Text }

pub fn log_path(folder: Path) -> Path { "{folder}/log.txt" }

pub fn explain(folder: Path, mistake: Mistake) -> BadInput {
  BadInput { message: "{log_path(folder)}:{mistake.log_line}: {mistake.message}" }
}

// Reads the log, and only the header of each picture.
pub fn open(folder: Path) -> Hole {
  text = io.read_text(log_path(folder)) catch e { fail BadInput { message: e.unquoted() } }
  open_logged(folder, core_log.parse(text)) catch Mistake(mistake) { fail explain(folder, mistake) }
}

fn open_logged(folder: Path, take log: CoreLog) -> Hole {
  pictures = log.trays.map(tray => open_picture(folder, tray))
  for row in log.rows {
    header = pictures[row.tray].header
    if not header.holds(row.cut.rect) {
      message = "row {row.name} is outside its picture, which is {header.width} by {header.height}"
      fail Mistake { log_line: row.log_line, message }
    }
  }

  Hole { strip: Strip(log), log_path: log_path(folder), pictures }
}

fn open_picture(folder: Path, tray: Tray) -> Picture {
  path = folder.inside(tray.picture) else fail Mistake {
    log_line: tray.log_line,
    message: "a picture has to be in the hole's folder",
  }

  header = reading(path, file => {
    var start = List.filled(netpbm.max_header_bytes, u8(0))
    size = file.read_at(0, edit start)
    netpbm.read_header(start[..size], file.size())
  })

  Picture { path, header }
}

// Reports whether saving to `path` would replace the log or a picture.
pub fn Hole.has_file(self, path: Path) -> Bool {
  io.is_same_file(path, @log_path) or @pictures.any(picture => io.is_same_file(path, picture.path))
}

// Returns the red, green and blue bytes of part of a tray, line by line.
pub fn Hole.crop(self, tray: Int, rect: Rect) -> List<u8> {
  picture = @pictures[tray]
  header = picture.header
  line_bytes = rect.width() * header.pixel_bytes()
  reading(picture.path, file => {
    var stored = List.filled(rect.height() * line_bytes, u8(0))
    for line in 0..rect.height() {
      size =
        file.read_at(header.offset(rect.left, rect.top + line), edit stored.chunk(line, line_bytes))
      if size < line_bytes { fail netpbm.BadPicture.cut_short }
    }

    header.to_rgb(stored)
  })
}

// Opens a picture, and words any failure to read it.
fn reading<T: Owned>(path: Path, f: fn(io.File) -> T fails io.Error | netpbm.BadPicture) -> T {
  f(io.open(path)) catch e {
    message = match e {
      io.Error(error) => error.unquoted()
      netpbm.BadPicture(reason) => "{path} {reason.message}"
    }

    fail BadInput { message }
  }
}
