// Finds trays that claim the same depths, even where no two pieces of their core do.
import ./depths { Line }
import ./stretches { Stretch }
import ./strip { Strip }

// The lines that two trays' spans share. `first` and `second` are indexes into the log's trays.
pub data Clash { top: Line, bottom: Line, first: Int, second: Int } where top < bottom

// Returns the clashes that aren't wholly overlaps, by their first tray and then by their second.
pub fn find(strip: Strip) -> List<Clash> {
  spans = tray_spans(strip).sorted_by(span => span.top)
  outside_overlaps = strip.stretches.filter(stretch => not stretch.is_overlap())
  var clashes = List<Clash>()
  for at, upper in spans {
    for lower in spans[at + 1..] {
      if lower.top >= upper.bottom { break }
      (top, bottom) = (lower.top, min(upper.bottom, lower.bottom))
      if top < bottom and has_any_line(outside_overlaps, top, bottom) {
        (first, second) = (min(upper.tray, lower.tray), max(upper.tray, lower.tray))
        clashes.push(Clash { top, bottom, first, second })
      }
    }
  }

  clashes.sorted_by(clash => (clash.first, clash.second))
}

// A tray claims the lines from `top` up to `bottom`, which are none unless `top < bottom`.
data Span { tray: Int, top: Line, bottom: Line }

fn Span.reach(edit self, top: Line, bottom: Line) {
  @top = min(@top, top)
  @bottom = max(@bottom, bottom)
}

fn tray_spans(strip: Strip) -> List<Span> {
  var spans =
    List.filled_by(strip.log.trays.size, tray => Span { tray, top: depths.max_line, bottom: 0 })
  for piece in strip.pieces {
    spans[strip.log.rows[piece.row].tray].reach(piece.top, piece.bottom)
  }

  for marker in strip.markers {
    spans[strip.log.rows[marker.row].tray].reach(marker.line, marker.line)
  }

  spans
}

// `stretches` are in order, from the top down.
fn has_any_line(stretches: [Stretch], top: Line, bottom: Line) -> Bool {
  next = stretches.partition_point(stretch => stretch.bottom <= top)
  next < stretches.size and stretches[next].top < bottom
}
