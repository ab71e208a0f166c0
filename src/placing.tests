import ./core_log
import ./plain_log

// Describes each piece by its lines, and by its picture coordinates if it's rock.
fn pieces(rows: Str, resolution: Int = 1000) -> List<Text> {
  place(core_log.parse(plain_log.of_rows(rows, resolution))).pieces.map(piece => {
    match piece.content {
      :rock(cut) => "{piece.top}-{piece.bottom} {cut.direction.name} {cut.extent()}"
      :lost(_, _) => "{piece.top}-{piece.bottom} lost"
    }
  })
}

test "a row carries on where the last one ended" {
  expect pieces("row A 0 0 100 9 right\ndepth 2\nrow B 0 9 50 9 left\ntray u\nrow C 0 0 9 30 up")
    == ["2000-2100 right (0, 100)", "2100-2150 left (0, 50)", "2150-2180 up (0, 30)"]
}

test "marks apply in the row's direction, and blocks are cut out" {
  expect pieces("row A 0 0 100 9 left\ndepth 3 at 10..20\nlost 0.25 at 60\ndepth 2\nskip 90..100")
    == [
      "2000-2030 left (60, 90)",
      "2030-2280 lost",
      "2280-2320 left (20, 60)",
      "3000-3010 left (0, 10)",
    ]
}

test "blocks that overlap are cut out once" {
  expect pieces("row A 0 0 100 9 right\ndepth 0\nskip 10..50\nskip 20..30\nskip 45..60")
    == ["0-10 right (0, 10)", "10-50 right (60, 100)"]
}

test "rounding doesn't build up over several losses" {
  expect pieces("row A 0 0 1 1 right\ndepth 0\nlost 0.001\nlost 0.001\nlost 0.001", 1500)
    == ["0-2 lost", "2-3 lost", "3-5 lost", "5-6 right (0, 1)"]
}

test "core that can't be placed is refused" {
  expect pieces("row A 0 0 100 9 right\ndepth 1 at 5") fails Mistake {
    log_line: 3,
    message: "no depth is given before this core",
  }

  expect pieces("row A 0 0 100 9 right\ndepth 1\nlost 0.009", 100) fails Mistake {
    log_line: 5,
    message: "a loss has to be at least one pixel long",
  }

  expect pieces("row A 0 0 100 9 right\ndepth 100000", 1_000_000) fails Mistake {
    log_line: 3,
    message: "this core is too deep",
  }
}

const marked_row = "row A 0 0 100 9 right\ndepth 2 at 0..10\nlost 0.5 at 30\nlost 0.1 at 100\n"

test "an approved reversal turns the rock, between the marks at the row's ends" {
  expect pieces("{marked_row}approve A left")
    == ["2000-2070 left (30, 100)", "2070-2570 lost", "2570-2590 left (10, 30)", "2590-2690 lost"]
}

test "approving twice doesn't reverse twice, and the last decision stands" {
  expect pieces("{marked_row}approve A left\napprove A left")
    == pieces("{marked_row}approve A left")
  expect pieces("{marked_row}approve A left\napprove A right") == pieces(marked_row)
}

test "correcting the row's own line after an approval doesn't reverse it again" {
  expect pieces("row A 0 0 100 9 left\ndepth 0\napprove A left") == ["0-100 left (0, 100)"]
}

test "reversing a row that has no rock changes nothing" {
  row = "row A 0 0 100 9 right\ndepth 2\nlost 0.1 at 0..60\nlost 0.2 at 60..100\n"
  expect pieces("{row}approve A left") == ["2000-2100 lost", "2100-2300 lost"]
}

type Small = Int where 1 <= it <= 5

table TestMark | text: Str {
  short_loss   | "lost 0.002"
  long_loss    | "lost 0.030"
  shallow      | "depth 1.005"
  deep         | "depth 1.100"
}

// Marks with no rock between them, each of which may be on a block, and then some rock.
data Joint { marks: List<(TestMark, Small?)>, rock: Small }

// Lays a row out from one length of rock and the joints after it, and returns the depths in it.
fn depths_in(first: Small, joints: [Joint], approval: Str) -> List<(Line, Line, Bool)> {
  var marks = "", x: Int = first
  for joint in joints {
    for (mark, block) in joint.marks.first_items(4) {
      marks.add("{mark.text} at {x}..{x + (block else 0)}\n")
      x += block else 0
    }

    marks.add("skip {x}..{x}\n")
    x += joint.rock
  }

  row = "row A 0 0 {x} 1 right\ndepth 1\nlost 0.001\n{marks}lost 0.003 at {x}\ndepth 2 at {x}"
  place(core_log.parse(plain_log.of_rows("{row}\n{approval}"))).pieces
    .map(piece => (piece.top, piece.bottom, piece.content is :rock(_)))
}

test "a reversal gives the depths of the same rock laid in the other order, with its joints whole" (
  first: Small,
  drawn: List<Joint>,
) {
  joints = drawn.first_items(4)
  var top: Small = first, relaid = List<Joint>()
  for joint in joints {
    relaid.insert(0, Joint { marks: joint.marks, rock: top })
    top = joint.rock
  }

  expect depths_in(first, joints, "approve A left") == depths_in(top, relaid, "")
}
