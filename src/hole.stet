// A hole's folder, which has its log and its tray pictures.
part proofs/hole

import io
import system { Disk, FileTime, Stat }
import ./canvas { color_in }
import ./core_log { CoreLog, Mistake, Row, Tray }
import ./geometry { Margin, Point, Rect }
import ./netpbm { Header }
import ./spans { ByteSpan }
import ./strip { Strip }

pub type Hole {
  pub readonly strip: Strip,
  pub readonly folder: Path,
  pub readonly pictures: List<Picture>,
}
  // Each tray has a picture of its own, and every row lies inside its picture, with its margins.
  claim @pictures.size == @strip.log.trays.size, are_different_files(@pictures)
  claim every row in @strip.log.rows { is_inside(row, @strip.margin, @pictures) }

spec fn are_different_files(pictures: [Picture]) -> Bool {
  every j in 0..pictures.size {
    every i in 0..j { pictures[i].identity != pictures[j].identity }
  }
}

spec fn is_inside(row: Row, margin: Margin, pictures: [Picture]) -> Bool {
  pictures.get(row.tray) is some(picture)
    and row.cut.fits(margin)
    and row.cut.widened(margin).rect.right <= picture.header.width
    and row.cut.widened(margin).rect.bottom <= picture.header.height
}

// `identity` is the file's device and inode, which are the same for all of its names.
pub type Picture {
  pub readonly location: Location,
  header: Header,
  identity: (Int, Int),
  version: Version,
}

// A picture is opened by `path`, but messages use `name`, which ends as the log has it.
pub type Location { pub readonly path: Path, name: Text }

// This leaves out the inode, which some disks don't keep from one opening of a file to the next.
data Version { size: Int, modified: FileTime }

fn version_of(stat: Stat) -> Version { Version { size: stat.size, modified: stat.modified } }

// Input that can't be used, with the message for the user.
pub data BadInput { message: Text }

pub fn log_path(folder: Path) -> Path { "{folder}/log.txt" }

pub fn explain(folder: Path, mistake: Mistake) -> BadInput {
  BadInput { message: "{log_path(folder)}:{mistake.log_line}: {mistake.message}" }
}

pub fn read_log(folder: Path) -> Text {
  io.read_text(log_path(folder)) catch e { fail BadInput { message: e.unquoted() } }
}

// Reads the log, and only the header of each picture.
pub fn open(folder: Path, margin: Margin = 0) -> Hole {
  claim if succeeds { result.strip.margin == margin }

  text = read_log(folder)
  open_logged(folder, core_log.parse(text), margin) catch Mistake(mistake) {
    fail explain(folder, mistake)
  }
}

fn open_logged(folder: Path, take log: CoreLog, margin: Margin) -> Hole {
  pictures = log.trays.map(tray => open_picture(folder, tray))
  refuse_shared_pictures(log.trays, pictures)
  for row in log.rows {
    header = pictures[row.tray].header
    if not row.cut.fits(margin, header.width, header.height) { fail outside(row, margin, header) }
  }

  Hole { strip: Strip(log, margin), folder, pictures }
}

fn outside(row: Row, margin: Margin, header: Header) -> Mistake {
  subject = if row.cut.fits(0, header.width, header.height) {
    "with --margin {margin}, row {row.name} would be"
  } else {
    "row {row.name} is"
  }

  message = "{subject} outside its picture, which is {header.width} by {header.height}"
  Mistake { log_line: row.log_line, message }
}

fn open_picture(folder: Path, tray: Tray) -> Picture {
  location = Location(folder, tray)
  (stat, header) = location.reading(file => (file.stat(), header_of(file)))
  Picture { location, header, identity: (stat.device, stat.inode), version: version_of(stat) }
}

// A link, or a disk that ignores case, gives a picture a second name. Its rock could then be in the
// strip twice.
fn refuse_shared_pictures(trays: [Tray], pictures: [Picture]) {
  claim succeeds == are_different_files(pictures)

  var first_user = Map<(Int, Int), Int>()
  for index, picture in pictures {
    invariant every identity, i in first_user {
      0 <= i < index and pictures[i].identity == identity
    }

    if first_user.get(picture.identity) is some(earlier) {
      (tray, other) = (trays[index], trays[earlier])
      message = "{tray.picture} is the same file as {other.picture} on line {other.log_line}"
      fail Mistake { log_line: tray.log_line, message }
    }

    first_user[picture.identity] = index
  }
}

fn header_of(file: io.File) -> Header {
  header_within(file, netpbm.usual_header_bytes) catch netpbm.BadPicture(_) {
    header_within(file, netpbm.max_header_bytes)
  }
}

fn header_within(file: io.File, max_bytes: Size) -> Header {
  var start = List.filled(max_bytes, u8(0))
  size = file.read_at(0, edit start)
  netpbm.read_header(start[..size], file.size())
}

// Returns the red, green and blue bytes of some parts of a tray: the first line by line, then the
// next. Asking for both ends of a row at once is faster, since in the file one line's end is close
// to the next line's start.
pub fn Hole.crop(self, tray: Int, rects: [Rect]) -> List<u8> {
  claim never uses files except [files.read]
  claim before io.open(path) { path == @pictures[tray].location.path }

  // An export asks for one rectangle at a time.
  claim every contents: List<u8> {
    if succeeds and rects.size == 1 and spans.reads_agree(contents) {
      is_crop_of(result, rects[0], @pictures[tray].header, contents)
    }
  }

  picture = @pictures[tray]
  picture.location.reading(file => {
    pixels = read_pixels(file, picture.header, rects)

    // Asking after the read also catches a change that came during it.
    if version_of(file.stat()) != picture.version { fail netpbm.BadPicture.changed }
    pixels
  })
}

fn read_pixels(file: io.File, header: Header, rects: [Rect]) -> List<u8> {
  claim every contents: List<u8> {
    if succeeds and rects.size == 1 and spans.reads_agree(contents) {
      is_crop_of(result, rects[0], header, contents)
    }
  }

  (lines, size) = lines_of(header, rects)
  spec in_order = lines
  var stored = List.filled(size, u8(0))
  spans.gather(
    lines.sorted_by(line => line.at),
    edit stored,
    (at, edit into) => read_whole(file, at, edit into),
  )
  spec gathered = stored
  pixels = header.to_rgb(stored)
  prove every contents: List<u8> {
    if rects.size == 1 and spans.reads_agree(contents) {
      is_crop_of(pixels, rects[0], header, contents)
    }
  } by {
    lines_make_a_crop(pixels, gathered, in_order, rects[0], header, contents)
  }

  pixels
}

// Each pixel has the levels that the picture's file gives that point.
pub spec fn is_crop_of(crop: [u8], rect: Rect, header: Header, contents: [u8]) -> Bool {
  every y in rect.top..rect.bottom {
    every x in rect.left..rect.right {
      header.has_color(contents, Point { x, y }, color_in(crop, rect, Point { x, y }))
    }
  }
}

// Returns where each of the rectangles' lines is in the file, and their total size.
fn lines_of(header: Header, rects: [Rect]) -> (List<ByteSpan>, Size) {
  claim every j in 0..result.0.size {
    every i in 0..j { spans.are_apart(result.0[i], result.0[j]) }
  }

  claim if rects.size == 1 { are_lines_of(result.0, rects[0], header, rects[0].height()) }

  var lines = List<ByteSpan>(), to: Size = 0
  for index, rect in rects {
    invariant every line in lines { line.to + line.size <= to }
    invariant if index == 0 { lines.is_empty() and to == 0 }

    size = rect.width() * header.pixel_bytes()
    for y in rect.top..rect.bottom {
      invariant if index == 0 {
        are_lines_of(lines, rect, header, y - rect.top) and to == (y - rect.top) * size
      }

      lines.push(ByteSpan { at: header.offset(rect.left, y), size, to })
      to += size
    }
  }

  (lines, to)
}

// `File.read_at` would get ready to let other tasks run, which adds a tenth to a short read.
fn read_whole(file: io.File, at: Size, edit into: [u8]) {
  claim if succeeds {
    any Disk.read_at(_, from, bytes) returned :ok(size) {
      from == at and size == into.size and bytes == into
    }
  }

  match Disk.read_at(file.handle, at, edit into) {
    :ok(size) => if size < into.size { fail netpbm.BadPicture.cut_short }
    :failed(reason) => fail file.error(reason)
  }
}

fn Location.new(folder: Path, tray: Tray) -> Location {
  // A log may have `./` in a picture's path, which `inside` would refuse.
  without_dots = tray.picture.split('/').filter(part => part != ".").join("/")
  path = folder.inside(without_dots) else fail Mistake {
    log_line: tray.log_line,
    message: "a picture has to be in the hole's folder",
  }

  // This is taken from the path, and not from `folder`, so that `h`, `h/` and `h/.` all give `h/`.
  folder_prefix: Text = "{path}".trim_suffix(without_dots)
  Location { path, name: folder_prefix + tray.picture }
}

// Opens the picture, and words any failure to read it.
fn Location.reading<T: Owned>(self, f: fn(io.File) -> T fails io.Error | netpbm.BadPicture) -> T {
  f(io.open(@path)) catch e {
    message = match e {
      io.Error(error) => @named_in(error).unquoted()
      netpbm.BadPicture(reason) => "{@name} {reason.message()}"
    }

    fail BadInput { message }
  }
}

// An error has the path that was opened. A note may follow it there, so only the path is replaced.
fn Location.named_in(self, error: io.Error) -> io.Error {
  io.Error { ..error, path: error.path.replace("{@path}", @name) }
}
