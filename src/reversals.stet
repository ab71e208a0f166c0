// Finds rows that would meet their neighbors better the other way round. It only suggests: nothing
// that places or draws rock uses this module.
//
// One bad joint doesn't say which of its two rows is at fault, and reversed rows may be neighbors.
// So the rows are judged together, by finding the reversals that give the hole the best joints.
import ./depths { Line, Resolution }
import ./faces { Face }
import ./geometry { Cut, Rect }
import ./neighbors { RowDepths }
import ./strip { Strip }

const face_millimeters = 1  // how much of each end is compared: any more blurs thin beds

// These are in levels of color. A mismatch below the first is noise, and all above the second are
// equally bad, so that the less bad of two unrelated ends isn't taken for a match.
const noise = 2.0
const unrelated = 24.0

const min_gain = 2.0  // A reversal has to make its joints this many times better.

// The rock at the top and at the bottom of a row. `row` is an index into the log's rows.
pub data Ends { row: Int, top: Line, bottom: Line, first: Cut, last: Cut, is_approved: Bool }

fn Ends.depths(self) -> RowDepths { RowDepths { row: @row, top: @top, bottom: @bottom } }

// Returns the ends of every row that has rock, from the top down.
pub fn ends_of(strip: Strip) -> List<Ends> {
  slice = max(face_millimeters * strip.log.resolution / 1000, 1)
  var all = List<Ends>()
  for piece in strip.pieces {
    :rock(cut) = piece.content else continue
    lines = min(slice, cut.length())
    last = cut.part(cut.length() - lines, cut.length())
    if all.last()?.row == piece.row {
      edit ends = all[all.size - 1]
      ends.bottom = piece.bottom
      ends.last = last
    } else {
      first = cut.part(0, lines)
      is_approved = strip.log.rows[piece.row].approved is not none
      all.push(Ends {
        row: piece.row,
        top: piece.top,
        bottom: piece.bottom,
        first,
        last,
        is_approved,
      })
    }
  }

  all.sorted_by(ends => ends.top)
}

pub data Seen { ends: Ends, first: Face, last: Face }

// `crop` returns the pixels of some parts of the row's tray, one part after another.
pub fn Ends.look<E>(self, crop: fn([Rect]) -> List<u8> fails E) -> Seen {
  pixels = crop([@first.rect, @last.rect])
  split = 3 * @first.length() * @first.breadth()
  Seen {
    ends: self,
    first: Face.of(pixels[..split], @first),
    last: Face.of(pixels[split..], @last),
  }
}

// `uncompared` counts the rows that meet neither neighbor.
pub data Verdict { suspects: List<Ends>, uncompared: Int }

// `rows` are in the order of `ends_of`.
pub fn judge(rows: [Seen], resolution: Resolution) -> Verdict {
  runs = neighbors.runs_of(rows.map(row => row.ends.depths()), resolution)
  var order = List<Int>(), joints = List<Joint>()
  for run in runs {
    for k, i in run {
      order.push(i)
      joints.push(if k > 0 { joint(rows[run[k - 1]], rows[i]) } else { no_joint })
    }
  }

  // The user's decisions stand, and their neighbors are judged against them.
  penalties = order.map(i => if rows[i].ends.is_approved { F64.infinity() } else { min_gain.ln() })
  var suspects = List<Ends>()
  for k, is_reversed in best_reversals(joints, penalties) {
    if is_reversed { suspects.push(rows[order[k]].ends) }
  }

  suspects.sort_by(ends => (ends.top, ends.row))
  Verdict { suspects, uncompared: runs.count(run => run.size == 1) }
}

// The cost of a joint, by whether the row above is reversed, and then whether the row below is.
type Joint = [[F64; 2]; 2]

const no_joint: Joint = [[0.0; 2]; 2]

fn joint(above: Seen, below: Seen) -> Joint {
  bottoms = [above.last, above.first.reversed()]
  tops = [below.first, below.last.reversed()]
  var costs = no_joint
  for a in 0..2 {
    for b in 0..2 {
      costs[a][b] = (noise + min(faces.mismatch(bottoms[a], tops[b]), unrelated)).ln()
    }
  }

  costs
}

// Returns which rows to reverse for the least total cost, by the Viterbi algorithm. Each row has
// the joint above it, and a penalty for reversing it. A tie leaves a row as it is.
fn best_reversals(joints: [Joint], penalties: [F64]) -> List<Bool> {
  require joints.size == penalties.size

  var best = [0.0, F64.infinity()], is_above_reversed = List<[Bool; 2]>()
  for i, costs in joints {
    var next = [0.0, penalties[i]], choices = [false; 2]
    for way in 0..2 {
      (kept, reversed) = (best[0] + costs[0][way], best[1] + costs[1][way])
      choices[way] = reversed < kept
      next[way] += if choices[way] { reversed } else { kept }
    }

    best = next
    is_above_reversed.push(choices)
  }

  var reversals = List.filled(joints.size, false), is_reversed = best[1] < best[0]
  for i in reverse 0..joints.size {
    reversals[i] = is_reversed
    is_reversed = is_above_reversed[i][Int(is_reversed)]
  }

  reversals
}
