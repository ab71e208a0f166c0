import system { FakeDisk }

with Fs, Disk, FileInfo, FileControl = FakeDisk.new()

// Each band writes one byte, which says which band it is.
fn write_byte(file: io.File, index: Int) -> Sums {
  file.write_at(index, [u8(index + 1)])
  adler.sums([u8(index + 1)])
}

test "in whatever order the cores run, each band is written once, and the sums are in order" {
  count = each(1, 2, 3, 9)
  file = io.create_new("out", replacing: none)
  expected = List.filled_by(count, index => u8(index + 1))
  simulate(only: [], () => {
    expect write_bands(file, count, index => write_byte(file, index)) == adler.sums(expected)
  })

  expect Disk.write_at.calls.size == count
  expect io.read("out") == expected
}

test "one band's failure is the whole crew's, wherever it comes" {
  bad = each(0..6)
  file = io.create_new("out", replacing: none)
  simulate(only: [], () => {
    expect write_bands(file, 6, index => {
      if index >= bad { fail BadInput { message: "band {index}" } }
      write_byte(file, index)
    }) fails BadInput { message: "band {bad}" }
  })
}

test "a sync that fails only once fails the crew" {
  file = io.create_new("out", replacing: none)
  Disk.sync.answer_next(:failed(:other))
  simulate(only: [], () => {
    expect write_bands(file, 20, index => {
      _ = tasks.sleep(1s)  // Quick bands could all end before the first sync.
      write_byte(file, index)
    }) fails io.Error { reason: :other, .. }
  })
}
