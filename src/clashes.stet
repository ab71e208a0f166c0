// Finds trays that claim the same depths, even where no two pieces of their core do.
part proofs/clashes

import ./core_log { CoreLog }
import ./depths { Line }
import ./placing { Marker, Piece }
import ./stretches { Stretch }
import ./strip { Strip, ends_below, overlap_is_claimed_twice, starts_by }

// The lines that two trays' spans share. `first` and `second` are indexes into the log's trays.
pub data Clash { top: Line, bottom: Line, first: Int, second: Int } where top < bottom

// Returns the clashes that aren't wholly overlaps, by their first tray and then by their second.
pub fn find(strip: Strip) -> List<Clash> {
  // Each line that two trays share is in an overlap, or in a clash that names them.
  claim every first: Int, second: Int, line: Line {
    if strip.is_shared_by(first, second, line) and not strip.is_claimed_twice(line) {
      any clash in result {
        clash.first == first and clash.second == second and clash.top <= line < clash.bottom
      }
    }
  }

  // A clash has all the lines that its trays share, and no others.
  claim every clash in result {
    every line: Line {
      strip.is_shared_by(clash.first, clash.second, line) == (clash.top <= line < clash.bottom)
    }
  }

  var spans = tray_spans(strip)
  spec by_tray = spans
  spans.sort_by(span => span.top)
  outside_overlaps = strip.stretches.filter(stretch => not stretch.is_overlap())
  clashes = shared_ranges(spans, outside_overlaps)
  prove every first: Int, second: Int, line: Line {
    if strip.is_shared_by(first, second, line) and not strip.is_claimed_twice(line) {
      any clash in clashes { is_between(clash, by_tray[first], by_tray[second]) }
    }
  } by {
    is_outside_overlaps(strip, line)
    pair_is_listed(by_tray[first], by_tray[second], spans, outside_overlaps, clashes)
  }

  clashes.sorted_by(clash => (clash.first, clash.second))
}

// Returns what each pair of spans shares, if that has any line of the stretches.
fn shared_ranges(spans: [TraySpan], stretches: [Stretch]) -> List<Clash> {
  proved require are_in_order(stretches),
    every j in 0..spans.size {
      every i in 0..j { spans[i].top <= spans[j].top }
    }

  claim are_listed(spans, spans.size, stretches, result)
  claim every clash in result { is_of_a_pair(clash, spans) }

  var clashes = List<Clash>()
  for at, upper in spans {
    // Spans are in order of their tops, so once one starts below `upper`, all the rest do too.
    invariant are_listed(spans, at, stretches, clashes)

    for next in at + 1..spans.size {
      lower = spans[next]
      if lower.top >= upper.bottom { break }
      (top, bottom) = (lower.top, min(upper.bottom, lower.bottom))
      if top < bottom and has_any_line(stretches, top, bottom) {
        (first, second) = (min(upper.tray, lower.tray), max(upper.tray, lower.tray))
        clashes.push(Clash { top, bottom, first, second })
      }
    }
  }

  clashes
}

// A tray claims the lines from `top` up to `bottom`, which are none unless `top < bottom`.
data TraySpan { tray: Int, top: Line, bottom: Line }

spec fn TraySpan.has(self, line: Int) -> Bool { @top <= line < @bottom }

fn TraySpan.reach(edit self, top: Line, bottom: Line) {
  @top = min(@top, top)
  @bottom = max(@bottom, bottom)
}

fn tray_spans(strip: Strip) -> List<TraySpan> {
  claim result.size == strip.log.trays.size
  claim every tray, span in result {
    span.tray == tray and every line: Line { span.has(line) == strip.is_in_span(tray, line) }
  }

  var spans =
    List.filled_by(strip.log.trays.size, tray => TraySpan { tray, top: depths.max_line, bottom: 0 })
  for at, piece in strip.pieces {
    invariant are_spans_of(spans, strip.log, strip.pieces[..at], [])

    spans[strip.log.rows[piece.row].tray].reach(piece.top, piece.bottom)
  }

  for at, marker in strip.markers {
    invariant are_spans_of(spans, strip.log, strip.pieces, strip.markers[..at])

    spans[strip.log.rows[marker.row].tray].reach(marker.line, marker.line)
  }

  spans
}

fn has_any_line(stretches: [Stretch], top: Line, bottom: Line) -> Bool {
  proved require are_in_order(stretches)
  claim result == any stretch in stretches { stretch.top < bottom and top < stretch.bottom }

  next = stretches.partition_point(stretch => stretch.bottom <= top)
  next < stretches.size and stretches[next].top < bottom
}
