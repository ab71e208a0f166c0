# Notes

## Open questions about the spec
None.

## Rules that must always hold
1. Every rock pixel of a strip or a plate is a copy of the one tray pixel that `trace` names, and no tray
   pixel is used twice. Rock is only turned, and never mirrored, stretched or blended.
2. Missing core is a gap of the recorded length, with no rock drawn in it. However much it's shrunk, it
   may look up to a line longer at each end, but never shorter, and an overlap keeps its red bar.
3. Whenever two things claim the same depth, the user is told. That goes for two trays too, in whatever
   order they're listed. An overrun is only reported where rock or a loss really runs past the marker.
4. No row is reversed unless the user approved it. A reversal never changes the order of marks that have
   no rock between them.
5. An export never damages the log, or a PPM or PGM picture in or below the hole's folder, logged or not.
6. An export is either whole or not there, and one that's known not to fit writes nothing.
7. Each line of an export's range is in exactly one group of one column.
8. A margin of N changes no depth and no finding. At full size, each rock pixel stays on its line, and
   is N pixels further right in the strip.

## Other rules that a user would notice

### The log
- Lines end only with LF or CR LF, and not with a form feed or a Unicode line separator. Every command
  refuses a line that has text on both sides of a carriage return, even a comment, with exit code 2 and
  its number, which goes by line feeds.
- Only a whole line can be a comment, so a picture's name may have spaces or a `#`.
- Every row needs its own name and every tray its own picture, and two rows can't share pixels. Two
  names for one file, as by a link, count as one picture.
- Trays that start with a marker may be listed in any order.
- Marks at the same place apply in the order that they're written. Blocks may overlap each other.
- Depths are whole millimeters from 0 to 100,000 m. A loss that's shorter than a pixel is refused.

### Pictures
- Pictures are at most 1,000,000 pixels on a side, at 1 to 1,000,000 pixels per meter. Gray and 16-bit
  ones are converted to 8-bit color.
- They have to be in or below the hole's folder, and all of them have to be there for `check`, `export`
  and `trace`.
- A picture's path may have `./` in it, and is named as it's written. One that has `..` or starts with `/` is
  refused, wherever it leads.
- `check`, `export` and `trace` exit with 2 for a picture that's longer than its header calls for, even by
  one byte, and give its name and how many bytes are spare. So a header can't end with CR LF or a comment.
- If a picture's size or modification time changes while `check` or `export` is using it, they stop with
  exit code 2, and nothing is saved.

### Findings
- An `overrun`, an `order` or a `clash` is left out if all of its length is already an overlap, of any
  pieces. Otherwise it's listed whole.
- A tray's span has any approvals applied. Each pair of trays whose spans share depths is one `clash`.
  Spans that only touch share nothing, and nor does a span of no length.
- Findings that start at one depth go in the order of losses, gaps, overlaps, overruns, clashes and
  reversals. An `order` goes among the overruns, and those that tie go in the order that the core is
  followed. Clashes that tie go by the log's order of the first tray, and then of the second.

### Reversals
- `check` compares rows that follow each other in the log, passing over any with no rock, and meet within
  20 mm, whatever else claims those depths. Each top that's left over is compared with a bottom that's left
  over within 20 mm, of a row that starts no deeper. If there are several, it takes the row that starts
  deepest. `check` says how many rows had no neighbor.
- A row is flagged whichever way fits better, even in rubble, where neither way matches.
- A reversal turns everything from a row's first rock to its last, including the marks in between, so
  a depth marker inside the row can make a new gap or overlap. Marks with no rock between them, as on
  both sides of a block, move as one.

### The exported picture
- The strip is as wide as the widest row, and narrower rows are centered on white. Depths above or
  below all that's logged are white too.
- A range or a column that's shorter than a ruler's label, which is about a sixteenth of the strip's width
  and at least 9 pixels, cuts its one label off.
- A PNG states its true pixels per meter of core, shrunk or not, to the nearest whole number, or nothing
  if that's 0.
- A saved picture has at most 2,147,483,647 lines, in either format.

### Plates
- `--shrink N` groups each column's lines by N from its top, and the last group may be short. Across, it
  keeps the strip's pixels 0, N, 2N and so on, so a narrow row may fall between them.
- A shrunk strip has the hatching and the size of ruler that go with its shrunk width. A tick is on the
  group that has its depth, and the step between ticks grows so that they don't crowd.
- A shrunk export doesn't read all of the rock, so it may not notice a bad sample that it doesn't show.
- The length in `--column` is written as a depth is, and no column is empty. Each is the picture that its
  lines would make alone, so one with longer labels is wider. They're level at the top, with white between
  them and below the shorter ones.
- `trace` counts a ruler, and the white to its right, as outside the core of that column. Below a
  column's end it says so if it has `--to` or `--column`. With neither, the depths go on below the core.
- `export` and `trace` exit with 2 for a shrink that's out of range, a column that's shorter than one
  full-size line, or a picture that's too wide. `trace` only refuses an empty range if it has `--to` or
  `--column`.

### Margins
- A row's blocks are cut out across its whole width, margins included.
- `export` and `trace` exit with 2 if the margin takes any row of the log outside its picture, even one
  that isn't shown, and name the first. It may reach the very edge.
- Otherwise they exit with 2, and name both rows, if the margin would put a tray pixel at two places in
  the hole's whole full-size strip. Margins may touch. They may also share pixels with what the strip
  doesn't show: a block, or rock that an overlap hides.

### Saving
- An export looks for a picture at its output when it starts, and again when it has been written. If the
  file there is in the hole's folder and can't be read, it stays, and the exit code is 3.
- An export that's refused for lack of room gives both sizes in bytes. For a link, the disk is the one that
  it leads to. An old file of that name stays, and its size doesn't count as free. Where the system can't
  say how much is free, the export is tried.
- An export sets aside all of its disk space as it starts. Ctrl-C, SIGTERM and SIGHUP give it back, if
  the disk answers within 30 s. SIGKILL, a second Ctrl-C or a power cut leaves a hidden file of that size.
  The next export to the same name removes it, before it asks how much is free.
