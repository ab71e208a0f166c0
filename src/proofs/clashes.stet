// From the pieces and markers to the trays' spans, and from those to the clashes.
part of clashes

spec fn are_spans_of(spans: [TraySpan], log: CoreLog, pieces: [Piece], markers: [Marker]) -> Bool {
  every tray, span in spans {
    span.tray == tray and every line in 0..depths.max_line {
      (span.top <= line) == starts_by(log, tray, pieces, markers, line)
        and (line < span.bottom) == ends_below(log, tray, pieces, markers, line)
    }
  }
}

spec fn are_in_order(stretches: [Stretch]) -> Bool {
  every j in 0..stretches.size {
    every i in 0..j { stretches[i].bottom <= stretches[j].top }
  }
}

spec fn is_between(clash: Clash, a: TraySpan, b: TraySpan) -> Bool {
  clash.first == min(a.tray, b.tray)
    and clash.second == max(a.tray, b.tray)
    and clash.top == max(a.top, b.top)
    and clash.bottom == min(a.bottom, b.bottom)
}

spec fn is_of_a_pair(clash: Clash, spans: [TraySpan]) -> Bool {
  any j in 0..spans.size {
    any i in 0..j { is_between(clash, spans[i], spans[j]) }
  }
}

spec fn is_listed(a: TraySpan, b: TraySpan, stretches: [Stretch], clashes: [Clash]) -> Bool {
  (top, bottom) = (max(a.top, b.top), min(a.bottom, b.bottom))
  if top < bottom and any stretch in stretches { stretch.top < bottom and top < stretch.bottom } {
    any clash in clashes { is_between(clash, a, b) }
  }
}

// The first `count` spans have been compared with all those after them.
spec fn are_listed(spans: [TraySpan], count: Int, stretches: [Stretch], clashes: [Clash]) -> Bool {
  every j in 0..spans.size {
    every i in 0..min(j, count) { is_listed(spans[i], spans[j], stretches, clashes) }
  }
}

proof fn pair_is_listed(
  a: TraySpan,
  b: TraySpan,
  spans: [TraySpan],
  stretches: [Stretch],
  clashes: [Clash],
) {
  require are_listed(spans, spans.size, stretches, clashes), spans.has(a), spans.has(b), a != b
  claim is_listed(a, b, stretches, clashes)
}

proof fn is_outside_overlaps(strip: Strip, line: Line) {
  require strip.top() <= line < strip.bottom(), not strip.is_claimed_twice(line)
  claim any stretch in strip.stretches {
    stretch.top <= line < stretch.bottom and not stretch.is_overlap()
  }

  prove every stretch in strip.stretches {
    if stretch.top <= line < stretch.bottom { not stretch.is_overlap() }
  } by {
    overlap_is_claimed_twice(strip, stretch)
  }
}
