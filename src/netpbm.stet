// Binary PPM and PGM pictures. They aren't compressed, so any part can be read without the rest.
import ./geometry { Pixels, Point }

// How much of a file's start to pass to `read_header`. Only its comments can make a header long.
pub const usual_header_bytes = 512
pub const max_header_bytes = 64 * 1024

pub type MaxSample = Int where 1 <= it <= 65_535

pub data Header {
  width: Pixels,
  height: Pixels,
  is_gray: Bool,
  max_sample: MaxSample,
  pixels_at: Size,
}

pub type BadPicture =
  | unknown_format
  | bad_header
  | cut_short
  | spare_bytes(Size)
  | bad_sample
  | changed

pub fn BadPicture.message(self) -> Text {
  match self {
    :unknown_format => "isn't a binary PPM or PGM picture"
    :bad_header => "has a damaged header"
    :cut_short => "is cut short"
    :spare_bytes(count) =>
      "is longer than its header calls for, with {count.with_noun("spare byte")}"
    :bad_sample => "has a sample above its own maximum"
    :changed => "changed while it was being read"
  }
}

pub const magic_bytes = 2

pub fn has_magic(start: [u8]) -> Bool { start.starts_with("P6") or start.starts_with("P5") }

pub fn read_header(start: [u8], file_size: Size) -> Header {
  // The pixels end just where the file does.
  claim if succeeds { result.start_of(0, result.height) == file_size }

  if not has_magic(start) { fail BadPicture.unknown_format }

  var at: Size = magic_bytes
  width = read_number(start, edit at, geometry.max_side)
  height = read_number(start, edit at, geometry.max_side)
  max_sample = read_number(start, edit at, 65_535)
  if not (start.get(at) is some(byte) and byte.is_space()) { fail BadPicture.bad_header }

  header = Header { width, height, is_gray: start[1] == '5', max_sample, pixels_at: at + 1 }
  spare = file_size - header.offset(0, height)
  if spare < 0 { fail BadPicture.cut_short }
  if spare > 0 { fail BadPicture.spare_bytes(spare) }
  header
}

// Reads a number from 1 to `limit`, after any spaces and comments.
fn read_number(bytes: [u8], edit at: Size, limit: Int) -> Int {
  var is_in_comment = false
  while bytes.get(at) is some(byte) and (is_in_comment or byte == '#' or byte.is_space()) {
    is_in_comment = byte == '#' or (is_in_comment and byte != '\n' and byte != '\r')
    at += 1
  }

  start = at
  at = bytes.skip(start, digits)
  number = bytes[start..at].parse_digits(10) else fail BadPicture.bad_header
  if not 1 <= number <= limit { fail BadPicture.bad_header }
  number
}

const digits = ascii_set("0123456789")

fn Header.sample_bytes(self) -> Int {
  if @max_sample > 255 { 2 } else { 1 }
}

pub fn Header.pixel_bytes(self) -> Int {
  @sample_bytes() * (if @is_gray { 1 } else { 3 })
}

// Returns where a pixel is in the file.
pub fn Header.offset(self, x: Pixels, y: Pixels) -> Int {
  @pixels_at + (y * @width + x) * @pixel_bytes()
}

// Pixels are stored line by line, after the header.
pub spec fn Header.start_of(self, x: Int, y: Int) -> Int {
  @pixels_at
    + (y * @width + x) * (if @max_sample > 255 { 2 } else { 1 }) * (if @is_gray { 1 } else { 3 })
}

// Returns the sample that starts at an offset. The high byte of two comes first.
pub spec fn Header.sample_at(self, bytes: [u8], at: Int) -> Int {
  first = Int(bytes.get(at) else 0)
  if @max_sample > 255 { 256 * first + Int(bytes.get(at + 1) else 0) } else { first }
}

// Returns the red, green or blue level of the pixel that starts at an offset.
pub spec fn Header.level_at(self, bytes: [u8], at: Int, channel: Int) -> Int {
  opaque
  skipped = if @is_gray { 0 } else if @max_sample > 255 { 2 * channel } else { channel }
  nearest_level(@sample_at(bytes, at + skipped), @max_sample)
}

// The file gives the point this color.
pub spec fn Header.has_color(self, file: [u8], point: Point, color: [u8; 3]) -> Bool {
  opaque
  every channel in 0..3 {
    color[channel] == @level_at(file, @start_of(point.x, point.y), channel)
  }
}

pub spec fn Header.has_levels(self, levels: [u8], stored: [u8]) -> Bool {
  every pixel in 0..stored.size / @pixel_bytes() {
    every channel in 0..3 {
      levels.get(3 * pixel + channel) is some(byte)
        and byte == @level_at(stored, pixel * @pixel_bytes(), channel)
    }
  }
}

// Converts pixels as they're stored to red, green and blue bytes.
pub fn Header.to_rgb(self, take stored: List<u8>) -> List<u8> {
  claim succeeds == every i in 0..stored.size / @sample_bytes() {
    @sample_at(stored, i * @sample_bytes()) <= @max_sample
  }

  claim if succeeds { @has_levels(result, stored) }

  if not @is_gray and @max_sample == 255 { return stored }

  var levels = List.filled(stored.size / @sample_bytes(), u8(0))
  if @max_sample == 65_535 {
    scale_full(stored, edit levels)
  } else if @sample_bytes() == 2 {
    scale_deep(stored, @max_sample, edit levels)
  } else {
    scale_shallow(stored, @max_sample, edit levels)
  }

  if @is_gray { List.filled_by(3 * levels.size, i => levels[i / 3]) } else { levels }
}

// For samples that use all 16 bits, which can't be too high.
simd fn scale_full(stored: [u8], edit levels: [u8]) {
  require 2 * levels.size <= stored.size
  claim every i in 0..levels.size { levels[i] == nearest_level(stored.load_be16(2 * i), 65_535) }

  for i in 0..levels.size { levels[i] = full_level(stored.load_be16(2 * i)) }
}

simd fn scale_deep(stored: [u8], max_sample: MaxSample, edit levels: [u8]) {
  require 2 * levels.size <= stored.size
  claim succeeds == every i in 0..levels.size { stored.load_be16(2 * i) <= max_sample }
  claim if succeeds {
    every i in 0..levels.size {
      levels[i] == nearest_level(stored.load_be16(2 * i), max_sample)
    }
  }

  var largest: u16 = 0
  for i in 0..levels.size {
    sample = stored.load_be16(2 * i)
    largest = max(largest, sample)
    levels[i] = level(sample, max_sample)
  }

  if largest > max_sample { fail BadPicture.bad_sample }
}

simd fn scale_shallow(stored: [u8], max_sample: MaxSample, edit levels: [u8]) {
  require levels.size == stored.size
  claim succeeds == every sample in stored { sample <= max_sample }
  claim if succeeds {
    every i, sample in stored { levels[i] == nearest_level(sample, max_sample) }
  }

  var largest: u8 = 0
  for i, sample in stored {
    largest = max(largest, sample)
    levels[i] = level(sample, max_sample)
  }

  if largest > max_sample { fail BadPicture.bad_sample }
}

pub spec fn nearest_level(sample: Int, max_sample: MaxSample) -> Int {
  (255 * sample + max_sample / 2) / max_sample
}

// Divides by 257 without leaving 16 bits. Every sample that saturates is at the top level anyway.
inline fn full_level(sample: u16) -> u8 {
  claim result == nearest_level(sample, 65_535)

  rounded = sample.saturating_add(128)
  u8((rounded - (rounded >> 8)) >> 8)
}

// Vectors can't divide, so this multiplies by a reciprocal with 24 binary places. That gives the
// level or the one below, and it then tests which. Only a sample that will be refused can wrap.
inline fn level(sample: u16, max_sample: MaxSample) -> u8 {
  claim if sample <= max_sample { result == nearest_level(sample, max_sample) }

  guess = (u32(sample) *% u32((255 << 24) / max_sample)) >> 24
  proof {
    if sample <= max_sample { guess_is_close(sample, max_sample) }
  }

  is_low = 255 * u32(sample) + u32(max_sample / 2) >= (guess + 1) * u32(max_sample)
  u8.wrap(if is_low { guess + 1 } else { guess })
}

proof fn guess_is_close(sample: u16, max_sample: MaxSample) {
  require sample <= max_sample
  claim Int(sample) * ((255 << 24) / max_sample) <= 255 << 24
  claim {
    guess = Int(sample) * ((255 << 24) / max_sample) / (1 << 24)
    guess * max_sample <= 255 * Int(sample) + max_sample / 2 < (guess + 2) * max_sample
  }

  reciprocal = (255 << 24) / max_sample
  product = Int(sample) * reciprocal
  prove product * max_sample <= Int(sample) * (255 << 24)
}

// The start of a PPM file, which the lines of pixels follow.
pub fn header_text(width: Int, height: Int) -> Text { "P6\n{width} {height}\n255\n" }
