// Binary PPM and PGM pictures. They aren't compressed, so any part can be read without the rest.
import ./geometry { Pixels, Rect }

// How much of a file's start to pass to `read_header`. Only its comments can make a header long.
pub const max_header_bytes = 64 * 1024

pub type MaxSample = Int where 1 <= it <= 65_535

pub data Header {
  width: Pixels,
  height: Pixels,
  is_gray: Bool,
  max_sample: MaxSample,
  pixels_at: Size,
}

pub table BadPicture | message: Str {
  unknown_format     | "isn't a binary PPM or PGM picture"
  bad_header         | "has a damaged header"
  cut_short          | "is cut short"
  bad_sample         | "has a sample above its own maximum"
}

pub fn read_header(start: [u8], file_size: Size) -> Header {
  if not start.starts_with("P6") and not start.starts_with("P5") { fail BadPicture.unknown_format }

  var at: Size = 2
  width = read_number(start, edit at, geometry.max_side)
  height = read_number(start, edit at, geometry.max_side)
  max_sample = read_number(start, edit at, 65_535)
  if not (start.get(at) is some(byte) and byte.is_space()) { fail BadPicture.bad_header }

  header = Header { width, height, is_gray: start[1] == '5', max_sample, pixels_at: at + 1 }
  if file_size < header.offset(0, height) { fail BadPicture.cut_short }
  header
}

// Reads a number from 1 to `limit`, after any spaces and comments.
fn read_number(bytes: [u8], edit at: Size, limit: Int) -> Int {
  var is_in_comment = false
  while bytes.get(at) is some(byte) and (is_in_comment or byte == '#' or byte.is_space()) {
    is_in_comment = byte == '#' or (is_in_comment and byte != '\n' and byte != '\r')
    at += 1
  }

  start = at
  at = bytes.skip(start, digits)
  number = bytes[start..at].parse_digits(10) else fail BadPicture.bad_header
  if not 1 <= number <= limit { fail BadPicture.bad_header }
  number
}

const digits = ascii_set("0123456789")

pub fn Header.holds(self, rect: Rect) -> Bool { rect.right <= @width and rect.bottom <= @height }

fn Header.sample_bytes(self) -> Int {
  if @max_sample > 255 { 2 } else { 1 }
}

pub fn Header.pixel_bytes(self) -> Int {
  @sample_bytes() * (if @is_gray { 1 } else { 3 })
}

// Returns where a pixel is in the file.
pub fn Header.offset(self, x: Pixels, y: Pixels) -> Int {
  @pixels_at + (y * @width + x) * @pixel_bytes()
}

// Converts pixels as they're stored to red, green and blue bytes.
pub fn Header.to_rgb(self, take stored: List<u8>) -> List<u8> {
  if not @is_gray and @max_sample == 255 { return stored }

  levels = List.filled_by(@max_sample + 1, n => u8((255 * n + @max_sample / 2) / @max_sample))
  samples = List.filled_by(stored.size / @sample_bytes(), i => {
    sample = if @sample_bytes() == 2 { Int(stored.load_be16(2 * i)) } else { Int(stored[i]) }
    levels.get(sample) else fail BadPicture.bad_sample
  })

  if @is_gray { List.filled_by(3 * samples.size, i => samples[i / 3]) } else { samples }
}

// The start of a PPM file, which the lines of pixels follow.
pub fn header_text(width: Int, height: Int) -> Text { "P6\n{width} {height}\n255\n" }
