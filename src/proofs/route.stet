// The steps that lead to the claims of `route.of`.
part of route

spec fn are_steps_of(steps: [Step], row: Row) -> Bool {
  every step in steps { is_step_of(step, row) }
}

spec fn has_all_of(steps: [Step], row: Row) -> Bool {
  (every mark in row.marks { steps.has(:mark(mark)) }) and every along in 0..row.cut.length() {
    if is_rock(row, along) {
      any step in steps { has_rock_at(step, row, along) }
    }
  }
}

spec fn is_in_order(steps: [Step], row: Row) -> Bool {
  every j in 0..steps.size {
    every i in 0..j { comes_before(steps[i], steps[j], row) }
  }
}

spec fn is_logged_step(step: Step, row: Row) -> Bool {
  match step {
    :mark(mark) => row.marks.has(mark)
    :rock(cut) =>
      cut.direction == row.cut.direction and is_length_of(cut, row) and has_only_rock(cut, row)
  }
}

spec fn is_in_logged_order(steps: [Step], row: Row) -> Bool {
  every j in 0..steps.size {
    every i in 0..j { is_logged_before(steps[i], steps[j], row) }
  }
}

proof fn turns_from_first_rock_to_last(steps: [Step], row: Row, first: Int, last: Int) {
  require row.is_reversed(), has_all_of(steps, row), is_in_logged_order(steps, row)
  require every step in steps { is_logged_step(step, row) }
  require 0 <= first <= last < steps.size, steps[first] is :rock(_), steps[last] is :rock(_)
  require every i, step in steps {
    if step is :rock(_) { first <= i <= last }
  }

  claim every i, step in steps { is_turned(step, row) == (first <= i <= last) }

  prove is_rock(row, span(steps[first], row).0) and is_rock(row, span(steps[last], row).0)
}

// A reversal changes the order of two steps that are both turned, unless they're in one run of
// marks.
spec fn is_taken_before(a: Int, b: Int, steps: [Step], first: Int, last: Int) -> Bool {
  is_swapped = first <= a <= last
    and first <= b <= last
    and any k in min(a, b)..max(a, b) + 1 { steps.get(k) is some(:rock(_)) }
  if is_swapped { b < a } else { a < b }
}

spec fn is_reversed_order(order: [Size], steps: [Step], first: Int, last: Int) -> Bool {
  every j in 0..order.size {
    every i in 0..j { is_taken_before(order[i], order[j], steps, first, last) }
  }
}

proof fn is_reversed_in_order(steps: [Step], row: Row, first: Int, last: Int, a: Int, b: Int) {
  require row.is_reversed(), has_all_of(steps, row), is_in_logged_order(steps, row)
  require every step in steps { is_logged_step(step, row) }
  require every i, step in steps { is_turned(step, row) == (first <= i <= last) }
  require 0 <= a < steps.size, 0 <= b < steps.size, is_taken_before(a, b, steps, first, last)
  claim comes_before(opposite(steps[a]), opposite(steps[b]), row)

  are_together_in_a_run(steps, row, min(a, b), max(a, b))
}

proof fn are_together_in_a_run(steps: [Step], row: Row, a: Int, b: Int) {
  require has_all_of(steps, row), is_in_logged_order(steps, row), 0 <= a < b < steps.size
  require every step in steps { is_logged_step(step, row) }
  claim are_together(steps[a], steps[b], row) == every k in a..b + 1 { steps[k] is :mark(_) }

  prove every k in a..b + 1 {
    if steps[k] is :rock(_) { is_rock(row, span(steps[k], row).0) }
  }
}
