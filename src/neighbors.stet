// Works out which rows meet end to end, going by their depths and their order in the log.
import ./depths { Line, Resolution }

const max_joint_millimeters = 20  // Ends that are further apart aren't expected to match.

// Where a row's rock starts and ends. `row` is an index into the log's rows.
pub data RowDepths { row: Int, top: Line, bottom: Line }

// Divides the indexes of `rows` into runs, in which each row's bottom meets the next one's top.
// `rows` have to be in the order of their tops.
pub fn runs_of(rows: [RowDepths], resolution: Resolution) -> List<List<Int>> {
  indexes = List.filled_by(rows.size, i => Int(i))
  var below: List<Int?> = List.filled(rows.size, none), has_above = List.filled(rows.size, false)

  // Rows that follow each other in the log come first, whatever else claims their depths.
  logged = indexes.sorted_by(i => rows[i].row)
  for k in 1..logged.size {
    if meet(rows[logged[k - 1]].bottom, rows[logged[k]].top, resolution) {
      below[logged[k - 1]] = logged[k]
      has_above[logged[k]] = true
    }
  }

  // Then each top that's left over takes the last row before it whose bottom is too, and meets it.
  var loose = LooseBottoms { resolution }
  for i, row in rows {
    if not has_above[i] {
      own_end = run_from(i, below).last()  // A run can't be joined to itself.
      if loose.take_above(row.top, except: own_end) is some(above) {
        below[above] = i
        has_above[i] = true
      }
    }

    if below[i] is none { loose.add(Bottom { line: row.bottom, index: i }) }
  }

  indexes.filter(i => not has_above[i]).map(i => run_from(i, below))
}

fn meet(bottom: Line, top: Line, resolution: Resolution) -> Bool {
  (top - bottom).abs() * 1000 <= max_joint_millimeters * resolution
}

fn run_from(first: Int, below: [Int?]) -> List<Int> {
  var run: List<Int> = [first]
  while below[run[run.size - 1]] is some(next) { run.push(next) }
  run
}

data Bottom { line: Line, index: Int }

// The bottoms that are left over. Each is `waiting` until the tops come near it, and is then
// `reached`, so that many rows at one depth aren't all tried against each other.
type LooseBottoms {
  resolution: Resolution,
  waiting: Heap<Bottom> = Heap(),
  reached: Heap<Bottom> = Heap(),
}

// A heap doesn't keep its order, so each call has to be given it. The shallowest bottom is the next
// to be reached, and of those that have been, the last row's is the next to be taken.
fn waiting_order(a: Bottom, b: Bottom) -> Bool { a.line < b.line }
fn reached_order(a: Bottom, b: Bottom) -> Bool { a.index > b.index }

fn LooseBottoms.add(edit self, bottom: Bottom) { @waiting.push(bottom, waiting_order) }

// Removes the last row that meets `top`, other than `except`. Tops have to come shallowest first.
fn LooseBottoms.take_above(edit self, top: Line, except: Int?) -> Int? {
  while @waiting.peek() is some(bottom)
      and (bottom.line <= top or meet(bottom.line, top, @resolution)) {
    @reached.push(bottom, reached_order)
    _ = @waiting.pop(waiting_order)
  }

  while @reached.pop(reached_order) is some(bottom) {
    if not meet(bottom.line, top, @resolution) { continue }  // Later tops are further below it.
    if bottom.index != except { return bottom.index }
    @add(bottom)  // Only this top can't have it, so it goes back for a later one.
  }

  none
}
