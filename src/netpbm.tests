fn header_of(file: [u8]) -> Header { read_header(file, file.size) }

test "a header may have comments, and its pixels may look like spaces" {
  header = header_of("P6 # from 3 lamps\n2\t#\r1\n255\n\n# abc")
  expect header == Header { width: 2, height: 1, is_gray: false, max_sample: 255, pixels_at: 28 }
  expect header.offset(1, 0) == 31
}

test "other files are refused" {
  expect header_of(each("", "P3 1 1 255\n0 0 0", "GIF89a")) fails :unknown_format
  expect header_of(
    each("P6", "P6 0 1 255\n", "P6 1 1 255", "P6 1 1 65536\n", "P6 1 #", "P5 1 1 9x1")
  ) fails :bad_header
  expect header_of(each("P6 1 1 255\nab", "P5 1 1 256\na")) fails :cut_short
}

test "gray and deep pixels become 8-bit color" {
  expect header_of("P6 1 1 255\nabc").to_rgb([1, 2, 3]) == [1, 2, 3]
  expect header_of("P5 2 1 255\nab").to_rgb([1, 2]) == [1, 1, 1, 2, 2, 2]
  expect header_of("P6 1 1 65535\naabbcc").to_rgb([255, 255, 128, 0, 0, 127]) == [255, 128, 0]
  expect header_of("P5 1 1 15\na").to_rgb([16]) fails :bad_sample
}

// The plain version divides each sample.
fn plain_rgb(samples: [Int], max_sample: MaxSample, is_gray: Bool) -> List<u8> {
  samples.flat_map(sample => {
    List.filled(if is_gray { 3 } else { 1 }, u8((255 * sample + max_sample / 2) / max_sample))
  })
}

fn converted(samples: [Int], max_sample: MaxSample, is_gray: Bool) -> List<u8> {
  var stored = List<u8>()
  for sample in samples {
    if max_sample > 255 { stored.put_be16(u16(sample)) } else { stored.push(u8(sample)) }
  }

  Header { width: 1, height: 1, is_gray, max_sample, pixels_at: 0 }.to_rgb(stored)
}

test "every sample of the usual depths is converted as the plain version does" {
  max_sample = each(1, 100, 254, 255, 256, 1023, 4095, 16_383, 65_534, 65_535)
  samples = List.filled_by(max_sample + 1, n => n)
  expect converted(samples, max_sample, false) == plain_rgb(samples, max_sample, false)
}

test "any samples are converted as the plain version does, or refused for one that's too high" (
  numbers: List<u16>,
  max_sample: MaxSample,
  is_gray: Bool,
  place: u8,
) {
  var samples = numbers.map(number => Int(number) % (max_sample + 1))
  expect converted(samples, max_sample, is_gray) == plain_rgb(samples, max_sample, is_gray)

  if max_sample == 255 or max_sample == 65_535 { return }
  samples.insert(Int(place) % (samples.size + 1), max_sample + 1)
  expect converted(samples, max_sample, is_gray) fails :bad_sample
}
