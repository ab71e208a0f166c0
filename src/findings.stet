// What staff should know about a strip, in words.
part rules/findings

import ./clashes { Clash }
import ./depths { Line }
import ./geometry
import ./placing { Marker, Piece }
import ./reversals { Ends }
import ./stretches { Stretch }
import ./strip { Origin, Strip, goes_back_over, overlap_is_claimed_twice, runs_over }

pub table Kind | is_problem: Bool {
  lost         | false
  gap          | false
  overlap      | true
  overrun      | true
  order        | true
  clash        | true
  reversal     | true
}

pub data Finding { top: Line, bottom: Line, kind: Kind, detail: Text }

// Returns the gaps and the conflicting depth claims, from the top down.
pub fn of_depths(strip: Strip) -> List<Finding> {
  // No line of any conflict goes unreported.
  claim every kind: Kind, line: Line {
    if has_conflict(strip, kind, line) { is_reported(result, kind, line) }
  }

  // An overlap is only reported on lines that two pieces claim.
  claim every line: Line {
    if is_reported(result, :overlap, line) { strip.is_claimed_twice(line) }
  }

  // An overrun is only reported where core really runs past a marker.
  claim every found in result {
    if found.kind is :overrun { strip.runs_past(found.top, found.bottom) }
  }

  findings = strip.pieces.filter_map(piece => of_piece(piece))
    + of_stretches(strip)
    + strip.markers.filter_map(marker => of_marker(strip, marker))
    + clashes.find(strip).map(clash => of_clash(strip, clash))
  prove every kind: Kind, line: Line {
    if has_conflict(strip, kind, line) { is_reported(findings, kind, line) }
  }

  findings.sorted_by(finding => finding.top)
}

pub proof fn a_margin_changes_no_finding(tight: Strip, wide: Strip, top: Line, bottom: Line) {
  require wide.has_depths_of(tight)
  claim of_depths(wide) == of_depths(tight)
  claim problems_in(wide, top, bottom) == problems_in(tight, top, bottom)
}

fn of_stretches(strip: Strip) -> List<Finding> {
  claim every line: Line {
    strip.is_claimed_twice(line) == is_reported(result, :overlap, line)
  }

  claim every found in result { found.kind is :gap | :overlap }

  var findings = List<Finding>()
  for at, stretch in strip.stretches {
    invariant every line: Line {
      (at > 0 and line < strip.stretches[at - 1].bottom and strip.is_claimed_twice(line))
        == is_reported(findings, :overlap, line)
    }

    proof overlap_is_claimed_twice(strip, stretch)
    if of_stretch(strip, stretch) is some(found) { findings.push(found) }
  }

  findings
}

// Returns the conflicts that touch the lines from `top` up to `bottom`.
pub fn problems_in(strip: Strip, top: Line, bottom: Line) -> List<Finding> {
  claim every kind: Kind, line: Line {
    if top <= line < bottom and has_conflict(strip, kind, line) { is_reported(result, kind, line) }
  }

  claim every line in top..bottom {
    if is_reported(result, :overlap, line) { strip.is_claimed_twice(line) }
  }

  of_depths(strip)
    .filter(found => found.kind.is_problem and found.top < bottom and top < found.bottom)
}

fn of_piece(piece: Piece) -> Finding? {
  :lost(length, log_line) = piece.content else return none
  detail = "{length} m, recorded on line {log_line}"
  Finding { top: piece.top, bottom: piece.bottom, kind: :lost, detail }
}

fn of_stretch(strip: Strip, stretch: Stretch) -> Finding? {
  claim (result is some(finding) and finding.kind is :overlap) == (stretch.claimants.size > 1)
  claim if result is some(finding) {
    finding.top == stretch.top and finding.bottom == stretch.bottom
  }

  if stretch.claimants.size == 1 { return none }
  length = length_text(strip, stretch.bottom - stretch.top)
  if stretch.claimants.is_empty() {
    detail = "{length} with no core, going by the markers"
    return Finding { top: stretch.top, bottom: stretch.bottom, kind: :gap, detail }
  }

  shown = stretches.shown(strip.pieces, stretch)
  names = stretch.claimants.map(index => {
    claimant_text(strip, strip.pieces[index], stretch)
      + (if index == shown { " (shown)" } else { "" })
  })

  detail = "{length} claimed by {names.join(" and ")}"
  Finding { top: stretch.top, bottom: stretch.bottom, kind: :overlap, detail }
}

// Core that runs past the marker after it usually overlaps the next core, and is reported as that.
// This is for when some of it doesn't, as at a marker near the end of a tray. A marker that's
// above the one just before it is treated in the same way.
fn of_marker(strip: Strip, marker: Marker) -> Finding? {
  claim if result is some(found) {
    found.kind is :order
      or (found.kind is :overrun
        and marker.previous == :core(found.bottom)
        and marker.line == found.top < found.bottom)
  }

  claim every line in strip.top()..strip.bottom() {
    if runs_over(marker, line) {
      strip.is_claimed_twice(line) or (result is some(found) and found.reports(:overrun, line))
    }
  }

  claim every line in strip.top()..strip.bottom() {
    if goes_back_over(marker, line) {
      strip.is_claimed_twice(line) or (result is some(found) and found.reports(:order, line))
    }
  }

  reached = match marker.previous {
    :nothing => return none
    :core(line) | :marker(line, _) => line
  }

  if reached <= marker.line { return none }
  passed = strip.stretches_in(marker.line, reached)
  prove every stretch in passed {
    every line in stretch.top..stretch.bottom {
      strip.is_claimed_twice(line) == stretch.is_overlap()
    }
  } by {
    overlap_is_claimed_twice(strip, stretch)
  }

  proof stretches.each_line_has_a_stretch(passed)
  if passed.all(stretch => stretch.is_overlap()) { return none }

  length = length_text(strip, reached - marker.line)
  if marker.previous is :marker(_, log_line) {
    detail = "the marker on line {marker.log_line} is {length} above the one on line {log_line}"
    return Finding { top: marker.line, bottom: reached, kind: :order, detail }
  }

  detail = "the core before the marker on line {marker.log_line} ends {length} below it"
  Finding { top: marker.line, bottom: reached, kind: :overrun, detail }
}

fn of_clash(strip: Strip, clash: Clash) -> Finding {
  (first, second) = (strip.log.trays[clash.first].picture, strip.log.trays[clash.second].picture)
  length = length_text(strip, clash.bottom - clash.top)
  detail = "{length} claimed by tray {first} and tray {second}"
  Finding { top: clash.top, bottom: clash.bottom, kind: :clash, detail }
}

pub fn of_suspect(strip: Strip, ends: Ends) -> Finding {
  row = strip.log.rows[ends.row]
  better = geometry.opposite(row.cut.direction).name
  detail =
    "row {row.name} runs {row.cut.direction.name}, but meets its neighbors better running {better}"
  Finding { top: ends.top, bottom: ends.bottom, kind: :reversal, detail }
}

// Rock is given with its place in the picture, so that staff can find what the strip hides.
fn claimant_text(strip: Strip, piece: Piece, stretch: Stretch) -> Text {
  match piece.content {
    :rock(cut) => {
      (low, high) = cut.part(stretch.top - piece.top, stretch.bottom - piece.top).extent()
      "row {strip.log.rows[piece.row].name} at {low}..{high}"
    }
    :lost(_, log_line) => "the loss on line {log_line}"
  }
}

fn length_text(strip: Strip, lines: Line) -> Text {
  if depths.millimeters(lines, strip.log.resolution) == 0 { return "under 1 mm" }
  "{depths.text(lines, strip.log.resolution)} m"
}

pub fn range_text(strip: Strip, top: Line, bottom: Line) -> Text {
  "{depths.text(top, strip.log.resolution)}-{depths.text(bottom, strip.log.resolution)} m"
}

pub fn Finding.text(self, strip: Strip) -> Text {
  "{range_text(strip, @top, @bottom)}  {@kind.name}: {@detail}"
}

pub fn origin_text(strip: Strip, origin: Origin) -> Text {
  match origin {
    :rock(index, point) => {
      row = strip.log.rows[index]
      "row {row.name}, at x {point.x}, y {point.y} in {strip.log.trays[row.tray].picture}"
    }
    :lost(log_line) => "not rock: the loss recorded on line {log_line}"
    :gap => "not rock: a gap, going by the markers"
    :blank => "not rock: outside the core"
  }
}

pub fn summary(strip: Strip) -> Text {
  trays = strip.log.trays.size.with_noun("tray", "trays")
  rows = strip.log.rows.size.with_noun("row", "rows")
  width: Text = if strip.width == 1 { "1 pixel" } else { "{strip.width} pixels" }
  "{range_text(strip, strip.top(), strip.bottom())}  {trays}, {rows}, {width} wide"
}
