// The order in which a log's rock and marks are followed, from the top of the core to its bottom.
part rules/route, proofs/route

import ./core_log { CoreLog, Mark, Row }
import ./geometry { Cut }

pub type Step = rock(Cut) | mark(Mark)

// `row` is an index into the log's rows.
pub data Leg { row: Int, step: Step }

pub proof fn rock_is_followed_once(a: Step, b: Step, row: Row) {
  claim if a is :rock(above) and b is :rock(below) and comes_before(a, b, row) {
    not above.rect.overlaps(below.rect)
  }
}

pub fn of(log: CoreLog) -> List<Leg> {
  // Nothing is made up.
  claim every leg in result {
    0 <= leg.row < log.rows.size and is_step_of(leg.step, log.rows[leg.row])
  }

  // Nothing is left out.
  claim every index, row in log.rows {
    (every mark in row.marks {
      any leg in result { leg.row == index and leg.step == :mark(mark) }
    })
      and every along in 0..row.cut.length() {
        if is_rock(row, along) {
          any leg in result { leg.row == index and has_rock_at(leg.step, row, along) }
        }
      }
  }

  // Nothing is repeated, or out of order.
  claim every j in 0..result.size {
    every i in 0..j {
      result[i].row < result[j].row
        or (result[i].row == result[j].row
          and comes_before(result[i].step, result[j].step, log.rows[result[j].row]))
    }
  }

  var legs = List<Leg>()
  for index, row in log.rows {
    legs.append(steps(row).map(step => Leg { row: index, step }))
  }

  legs
}

// Returns what's in a row, from its top to its bottom.
fn steps(row: Row) -> List<Step> {
  proved require core_log.has_marks_in_order(row)
  claim are_steps_of(result, row), has_all_of(result, row), is_in_order(result, row)

  if row.is_reversed() { reversed_steps(row) } else { logged_steps(row) }
}

// Turns a row's rock end for end. Marks inside the rock go with it, while those above and below all
// of it stay, since they say where the row starts and ends. Marks with no rock between them keep
// their order, or a marker that allows for a loss would come before it, and count it twice.
fn reversed_steps(row: Row) -> List<Step> {
  proved require core_log.has_marks_in_order(row), row.is_reversed()
  claim are_steps_of(result, row), has_all_of(result, row), is_in_order(result, row)

  logged = logged_steps(row)
  first = logged.find_where(step => step is :rock(_)) else return logged
  last = logged.find_last_where(step => step is :rock(_)) else return logged
  proof turns_from_first_rock_to_last(logged, row, first, last)
  order = reversed_order(logged, first, last)
  reversed = order.map(i => opposite(logged[i]))
  prove every i in 0..logged.size { reversed.has(opposite(logged[i])) }
  prove every j in 0..order.size {
    every i in 0..j { comes_before(reversed[i], reversed[j], row) }
  } by {
    is_reversed_in_order(logged, row, first, last, order[i], order[j])
  }

  reversed
}

// Returns the indexes of the steps, with those from `first` to `last` taken from the far end, a
// length of rock or a run of marks at a time.
fn reversed_order(steps: [Step], first: Size, last: Size) -> List<Size> {
  proved require first <= last < steps.size, steps[first] is :rock(_)
  claim every i in result { i < steps.size }
  claim every i in 0..steps.size { result.has(i) }
  claim is_reversed_order(result, steps, first, last)

  var order = indexes(0, first), end: Size = last + 1
  for at in reverse first..last + 1 {
    invariant every i in at..end { steps[i] is :mark(_) }
    invariant end == last + 1 or steps[end] is :rock(_)
    invariant every i in order { i < first or end <= i <= last }
    invariant every i in 0..last + 1 { first <= i < end or order.has(i) }
    invariant is_reversed_order(order, steps, first, last)

    if steps[at] is :rock(_) {
      order.append(indexes(at + 1, end))
      order.push(at)
      end = at
    }
  }

  order + indexes(last + 1, steps.size)
}

fn indexes(start: Size, end: Size) -> List<Size> {
  claim every i in start..end { result.has(i) }

  List.filled_by(end - start, i => start + i)
}

fn opposite(step: Step) -> Step {
  if step is :rock(cut) { :rock(cut.reversed()) } else { step }
}

fn logged_steps(row: Row) -> List<Step> {
  proved require core_log.has_marks_in_order(row)
  claim every step in result { is_logged_step(step, row) }
  claim has_all_of(result, row), is_in_logged_order(result, row)

  marks = row.marks.sorted_by(mark => mark.start)

  // The sort is stable, so marks at the same place stay in the order that they were written.
  prove every j in 0..marks.size {
    every i in 0..j { is_logged_before(:mark(marks[i]), :mark(marks[j]), row) }
  }

  var steps = List<Step>(), done = 0
  for at, mark in marks {
    invariant every step in steps { is_logged_step(step, row) and span(step, row).1 <= done }
    invariant every step in steps {
      every k in at..marks.size { is_logged_before(step, :mark(marks[k]), row) }
    }

    invariant every k in 0..at { steps.has(:mark(marks[k])) }
    invariant every along in 0..done {
      if is_rock(row, along) {
        any step in steps { has_rock_at(step, row, along) }
      }
    }

    if mark.start > done { steps.push(:rock(row.cut.part(done, mark.start))) }
    steps.push(:mark(mark))
    done = max(done, mark.end)
  }

  if done < row.cut.length() { steps.push(:rock(row.cut.part(done, row.cut.length()))) }
  steps
}
