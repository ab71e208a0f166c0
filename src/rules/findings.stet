// What a conflict between depth claims is, and what counts as reporting one.
part of findings

// The strip has this kind of conflict on the line. Four kinds of finding are conflicts.
pub spec fn has_conflict(strip: Strip, kind: Kind, line: Int) -> Bool {
  match kind {
    :overlap => strip.is_claimed_twice(line)
    :overrun => strip.is_overrun(line)
    :order => strip.is_out_of_order(line)
    :clash => strip.is_in_two_trays(line)
    :lost | :gap | :reversal => false
  }
}

// The finding has the line, and is of the conflict's own kind, or else is an overlap.
pub spec fn Finding.reports(self, conflict: Kind, line: Int) -> Bool {
  (@kind == conflict or @kind is :overlap) and @top <= line < @bottom
}

pub spec fn is_reported(findings: [Finding], conflict: Kind, line: Int) -> Bool {
  any finding in findings { finding.reports(conflict, line) }
}
