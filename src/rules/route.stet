// What the claims of `route.of` mean.
part of route

// The cut is a length of the row at its whole breadth. It runs the way that the user approved, or
// else as the row's line says.
pub spec fn follows(cut: Cut, row: Row) -> Bool {
  cut.direction == (row.approved else row.cut.direction) and is_length_of(cut, row)
}

pub spec fn is_length_of(cut: Cut, row: Row) -> Bool {
  row.cut.rect.covers(cut.rect)
    and cut.breadth() == row.cut.breadth()
    and cut.direction.is_horizontal == row.cut.direction.is_horizontal
}

// Returns where a step starts and ends, counted from the start of the row as it was logged.
pub spec fn span(step: Step, row: Row) -> (Int, Int) {
  match step {
    :mark(mark) => (mark.start, mark.end)
    :rock(cut) => row.cut.span_of(cut.rect)
  }
}

// No block takes out the line that is this far from the start of the row.
pub spec fn is_rock(row: Row, along: Int) -> Bool {
  0 <= along < row.cut.length() and every mark in row.marks { not mark.start <= along < mark.end }
}

// The step is one of the row's marks, or has only its rock.
pub spec fn is_step_of(step: Step, row: Row) -> Bool {
  match step {
    :mark(mark) => row.marks.has(mark)
    :rock(cut) => follows(cut, row) and has_only_rock(cut, row)
  }
}

pub spec fn has_only_rock(cut: Cut, row: Row) -> Bool {
  (start, end) = row.cut.span_of(cut.rect)
  every mark in row.marks { mark.end <= start or end <= mark.start }
}

pub spec fn has_rock_at(step: Step, row: Row, along: Int) -> Bool {
  step is :rock(_) and span(step, row).0 <= along < span(step, row).1
}

// Marks at the same place go in the order that they were written.
pub spec fn is_logged_before(a: Step, b: Step, row: Row) -> Bool {
  if a is :mark(first) and b is :mark(second) {
    first.start < second.start or (first.start == second.start and first.log_line < second.log_line)
  } else {
    span(a, row).1 <= span(b, row).0
  }
}

// A reversal turns everything from a row's first rock to its last. Marks at its ends stay put.
pub spec fn is_turned(step: Step, row: Row) -> Bool {
  :mark(mark) = step else return row.is_reversed()
  row.is_reversed()
    and (any along in 0..mark.start { is_rock(row, along) })
    and any along in mark.start..row.cut.length() { is_rock(row, along) }
}

// They're two marks with no rock between them.
pub spec fn are_together(a: Step, b: Step, row: Row) -> Bool {
  a is :mark(one)
    and b is :mark(other)
    and every along in min(one.start, other.start)..max(one.start, other.start) {
      not is_rock(row, along)
    }
}

// Marks that are together keep their order, whichever way the row runs.
pub spec fn comes_before(a: Step, b: Step, row: Row) -> Bool {
  opaque
  if is_turned(a, row) and is_turned(b, row) and not are_together(a, b, row) {
    is_logged_before(b, a, row)
  } else {
    is_logged_before(a, b, row)
  }
}
