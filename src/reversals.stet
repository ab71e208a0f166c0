// Finds rows that would meet their neighbors better the other way round. It only suggests: nothing
// that places or draws rock uses this module.
//
// One bad joint doesn't say which of its two rows is at fault, and reversed rows may be neighbors.
// So the rows are judged together, by finding the reversals that give the hole the best joints.
import ./depths { Line, Resolution }
import ./faces { Face }
import ./geometry { Cut, Rect }
import ./strip { Strip }

const face_millimeters = 1        // how much of each end is compared: any more blurs thin beds
const max_joint_millimeters = 20  // Ends that are further apart aren't expected to match.

// These are in levels of color. A mismatch below the first is noise, and all above the second are
// equally bad, so that the less bad of two unrelated ends isn't taken for a match.
const noise = 2.0
const unrelated = 24.0

const min_gain = 2.0  // A reversal has to make its joints this many times better.

// The rock at the top and at the bottom of a row. `row` is an index into the log's rows.
pub data Ends { row: Int, top: Line, bottom: Line, first: Cut, last: Cut, is_approved: Bool }

// Returns the ends of every row that has rock, from the top down.
pub fn ends_of(strip: Strip) -> List<Ends> {
  slice = max(face_millimeters * strip.log.resolution / 1000, 1)
  var all = List<Ends>()
  for piece in strip.pieces {
    :rock(cut) = piece.content else continue
    lines = min(slice, cut.length())
    last = cut.part(cut.length() - lines, cut.length())
    if all.last()?.row == piece.row {
      edit ends = all[all.size - 1]
      ends.bottom = piece.bottom
      ends.last = last
    } else {
      first = cut.part(0, lines)
      is_approved = strip.log.rows[piece.row].approved is not none
      all.push(Ends {
        row: piece.row,
        top: piece.top,
        bottom: piece.bottom,
        first,
        last,
        is_approved,
      })
    }
  }

  all.sorted_by(ends => ends.top)
}

pub data Seen { ends: Ends, first: Face, last: Face }

// `crop` returns the pixels of some parts of the row's tray, one part after another.
pub fn Ends.look<E>(self, crop: fn([Rect]) -> List<u8> fails E) -> Seen {
  pixels = crop([@first.rect, @last.rect])
  split = 3 * @first.length() * @first.breadth()
  Seen {
    ends: self,
    first: Face.of(pixels[..split], @first),
    last: Face.of(pixels[split..], @last),
  }
}

// `uncompared` counts the rows that meet neither neighbor.
pub data Verdict { suspects: List<Ends>, uncompared: Int }

// `rows` are in the order of `ends_of`.
pub fn judge(rows: [Seen], resolution: Resolution) -> Verdict {
  runs = runs_of(rows.map(row => row.ends), resolution)
  var order = List<Int>(), joints = List<Joint>()
  for run in runs {
    for k, i in run {
      order.push(i)
      joints.push(if k > 0 { joint(rows[run[k - 1]], rows[i]) } else { no_joint })
    }
  }

  // The user's decisions stand, and their neighbors are judged against them.
  penalties = order.map(i => if rows[i].ends.is_approved { F64.infinity() } else { min_gain.ln() })
  var suspects = List<Ends>()
  for k, is_reversed in best_reversals(joints, penalties) {
    if is_reversed { suspects.push(rows[order[k]].ends) }
  }

  suspects.sort_by(ends => (ends.top, ends.row))
  Verdict { suspects, uncompared: runs.count(run => run.size == 1) }
}

// Divides the rows' indexes into runs, in which each row's bottom meets the next one's top.
fn runs_of(rows: [Ends], resolution: Resolution) -> List<List<Int>> {
  indexes = List.filled_by(rows.size, i => Int(i))
  var below: List<Int?> = List.filled(rows.size, none), has_above = List.filled(rows.size, false)

  // Rows that follow each other in the log come first, whatever else claims their depths.
  logged = indexes.sorted_by(i => rows[i].row)
  for k in 1..logged.size {
    if meet(rows[logged[k - 1]], rows[logged[k]], resolution) {
      below[logged[k - 1]] = logged[k]
      has_above[logged[k]] = true
    }
  }

  // Then each top that's left over takes the last row before it whose bottom is too, and meets it.
  var loose = Loose {}
  for i, row in rows {
    // A run can't be joined to itself.
    if not has_above[i]
        and loose.take_above(row, run_from(i, below).last(), rows, resolution) is some(above) {
      below[above] = i
      has_above[i] = true
    }

    if below[i] is none { loose.waiting.push((row.bottom, i), (a, b) => a < b) }
  }

  indexes.filter(i => not has_above[i]).map(i => run_from(i, below))
}

// The rows whose bottoms are left over. Each waits until the tops come near its bottom, so that
// many rows at one depth aren't all tried against each other.
type Loose { waiting: Heap<(Line, Int)> = Heap(), reached: Heap<Int> = Heap() }

// Removes the last row that meets `row`, other than `except`. Rows have to come from the top down.
fn Loose.take_above(
  edit self,
  row: Ends,
  except: Int?,
  rows: [Ends],
  resolution: Resolution,
) -> Int? {
  while @waiting.peek() is some((bottom, i))
      and (bottom <= row.top or meet(rows[i], row, resolution)) {
    @reached.push(i, (a, b) => a > b)
    _ = @waiting.pop((a, b) => a < b)
  }

  while @reached.pop((a, b) => a > b) is some(i) {
    if not meet(rows[i], row, resolution) { continue }  // Later tops are even further below it.
    if i != except { return i }
    @waiting.push((rows[i].bottom, i), (a, b) => a < b)
  }

  none
}

fn run_from(first: Int, below: [Int?]) -> List<Int> {
  var run: List<Int> = [first]
  while below[run[run.size - 1]] is some(next) { run.push(next) }
  run
}

fn meet(above: Ends, below: Ends, resolution: Resolution) -> Bool {
  (below.top - above.bottom).abs() * 1000 <= max_joint_millimeters * resolution
}

// The cost of a joint, by whether the row above is reversed, and then whether the row below is.
type Joint = [[F64; 2]; 2]

const no_joint: Joint = [[0.0; 2]; 2]

fn joint(above: Seen, below: Seen) -> Joint {
  bottoms = [above.last, above.first.reversed()]
  tops = [below.first, below.last.reversed()]
  var costs = no_joint
  for a in 0..2 {
    for b in 0..2 {
      costs[a][b] = (noise + min(faces.mismatch(bottoms[a], tops[b]), unrelated)).ln()
    }
  }

  costs
}

// Returns which rows to reverse for the least total cost, by the Viterbi algorithm. Each row has
// the joint above it, and a penalty for reversing it. A tie leaves a row as it is.
fn best_reversals(joints: [Joint], penalties: [F64]) -> List<Bool> {
  require joints.size == penalties.size

  var best = [0.0, F64.infinity()], is_above_reversed = List<[Bool; 2]>()
  for i, costs in joints {
    var next = [0.0, penalties[i]], choices = [false; 2]
    for way in 0..2 {
      (kept, reversed) = (best[0] + costs[0][way], best[1] + costs[1][way])
      choices[way] = reversed < kept
      next[way] += if choices[way] { reversed } else { kept }
    }

    best = next
    is_above_reversed.push(choices)
  }

  var reversals = List.filled(joints.size, false), is_reversed = best[1] < best[0]
  for i in reverse 0..joints.size {
    reversals[i] = is_reversed
    is_reversed = is_above_reversed[i][Int(is_reversed)]
  }

  reversals
}
