// Close enough that ends often meet, and a marker inside a row may put its bottom above its top.
type Near = Int where 0 <= it <= 90

test "each row is in one run, and no ends that meet are left over" (drawn: List<(Near, Near)>) {
  rows = List
    .filled_by(drawn.size, row => RowDepths { row, top: drawn[row].0, bottom: drawn[row].1 })
    .sorted_by(row => row.top)

  runs = runs_of(rows, 1000)
  expect runs.flat_map(run => run).sorted() == List.filled_by(rows.size, i => i)
  joined = runs.flat_map(run => List.filled_by(run.size - 1, k => (run[k], run[k + 1])))
  for a, above in rows {
    for b, below in rows {
      is_close = (below.top - above.bottom).abs() <= 20
      if below.row == above.row + 1 and is_close { expect joined.has((a, b)) }
      if joined.has((a, b)) { expect is_close and (a < b or below.row == above.row + 1) }
      if a < b and is_close and runs.any(run => run.last() == a and run[0] != b) {
        expect runs.all(run => run[0] != b)
      }
    }
  }
}

test "a bottom that its own run's top passed over is still there for a later top" {
  // Row 1 follows row 0 in the log, and ends where row 0 starts.
  rows = [
    RowDepths { row: 1, top: 0, bottom: 100 },
    RowDepths { row: 0, top: 100, bottom: 0 },
    RowDepths { row: 3, top: 110, bottom: 200 },
    RowDepths { row: 2, top: 500, bottom: 600 },
  ]
  expect runs_of(rows, 1000) == [[1, 0, 2], [3]]
}
