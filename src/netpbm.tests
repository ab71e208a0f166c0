fn header_of(file: [u8]) -> Header { read_header(file, file.size) }

test "a header may have comments, and its pixels may look like spaces" {
  header = header_of("P6 # from 3 lamps\n2\t#\r1\n255\n\n# abc")
  expect header == Header { width: 2, height: 1, is_gray: false, max_sample: 255, pixels_at: 28 }
  expect header.offset(1, 0) == 31
}

test "other files are refused" {
  expect header_of(each("", "P3 1 1 255\n0 0 0", "GIF89a")) fails :unknown_format
  expect header_of(
    each("P6", "P6 0 1 255\n", "P6 1 1 255", "P6 1 1 65536\n", "P6 1 #", "P5 1 1 9x1")
  ) fails :bad_header
  expect header_of(each("P6 1 1 255\nab", "P5 1 1 256\na")) fails :cut_short
}

test "gray and deep pixels become 8-bit color" {
  expect header_of("P6 1 1 255\nabc").to_rgb([1, 2, 3]) == [1, 2, 3]
  expect header_of("P5 2 1 255\nab").to_rgb([1, 2]) == [1, 1, 1, 2, 2, 2]
  expect header_of("P6 1 1 65535\naabbcc").to_rgb([255, 255, 128, 0, 0, 127]) == [255, 128, 0]
  expect header_of("P5 1 1 15\na").to_rgb([16]) fails :bad_sample
}
