# Notes

## Open questions about the spec
None.

## Rules that must always hold
1. Every rock pixel in the strip is a copy of one tray pixel, and I can ask which one.
2. Rock is only turned. It's never mirrored, stretched or blended, and no tray pixel is used twice.
3. Missing core is a gap of the length that I recorded, and no rock is drawn in it. Shrunk, it may look
   up to a line longer at each end, but never shorter.
4. Whenever two things claim the same depth, I'm told. That goes for two trays too, whatever order
   they're listed in.
5. No row is reversed unless I approved it.
6. An export never damages my pictures or my log, and is either whole or not there. It never replaces a
   PPM or PGM picture in or below the hole's folder, logged or not.
7. An export that's known not to fit writes nothing.
8. However much I shrink, missing core and overlaps never vanish: a group with any loss or gap shows no
   rock, and one with any overlap has the red bar.
9. Every rock pixel of a plate is a copy of the tray pixel that `trace` names, and none is used twice.
10. Each line of the range is in exactly one group of one column.
11. A margin changes no depth and no finding.
12. At full size, each rock pixel of a strip without a margin is still on its line with a margin of N,
    and N pixels further right in the strip.
13. A reversal never changes the order of marks that have no rock between them.
14. An overrun is only reported where rock or a loss really runs past the marker.

## Other rules that a user would notice
- Marks at the same place apply in the order that they're written. Blocks may overlap each other.
- A reversal turns everything from a row's first rock to its last, including the marks in between, so
  a depth marker inside the row can make a new gap or overlap. Marks with no rock between them, as on
  both sides of a block, move as one. Marks at the row's ends stay put.
- The last `approve` for a row stands. It names a direction, so it can't reverse a row twice.
- Only `check` looks for reversals. It compares rows that follow each other in the log, passing over any
  with no rock, and meet within 20 mm, whatever else claims those depths. Each top that's left over is
  compared with a bottom that's left over within 20 mm, of a row that starts no deeper. If there are
  several, it takes the row that starts deepest. `check` says how many rows had no neighbor.
- A row is flagged whichever way fits better, even in rubble, where neither way matches.
- Core that runs past a later marker in its tray is reported as an `overrun`, unless all of that
  length is already an overlap. Trays that start with a marker may be listed in any order.
- A marker that's shallower than the one before it in its tray, with no rock or loss between them, is
  reported as `order`, for the depths between the two, unless all of that length is already an overlap.
- A tray's span runs from the shallowest to the deepest depth that its own rock, losses and markers
  reach, with any approvals applied. Each pair of trays whose spans share depths is one `clash` for the
  whole shared range, unless all of that range is already an overlap, of any pieces. Spans that only
  touch share nothing, and nor does a span of no length.
- Findings that start at one depth go in the order of losses, gaps, overlaps, overruns, clashes and
  reversals. An `order` goes among the overruns, and those that tie go in the order that the core is
  followed. Clashes that tie go by the log's order of the first tray, and then of the second.
- Depths are compared in whole lines, so an overlap or a clash of under a pixel may go unreported.
- Where claims overlap, the strip shows a recorded loss, or else the rock that comes first in the log.
  No finding stops an export.
- All of a hole's pictures share one resolution. Rock that doesn't fit its markers is never stretched.
- Every row needs its own name and every tray its own picture, and two rows can't share pixels. Two
  names for one file, as by a link, count as one picture.
- We read binary PPM and PGM. JPEG, TIFF and camera files have to be converted first.
- `check`, `export` and `trace` exit with 2 for a picture that's longer than its header calls for, even by
  one byte, and give its name and how many bytes are spare. So a header can't end with CR LF or a comment.
- Pictures have to be in or below the hole's folder, and all of them have to be there for `check`,
  `export` and `trace`. Gray and 16-bit pictures are converted to 8-bit color.
- A picture's path may have `./` in it, and is named as it's written. One that has `..` or starts with `/` is
  refused, wherever it leads.
- If a picture's size or modification time changes while `check` or `export` is using it, they stop with
  exit code 2, and nothing is saved.
- The strip is as wide as the widest row, and narrower rows are centered on white. Depths above or
  below all that's logged are white too.
- The scale is a depth ruler. A range or a column that's shorter than a label, which is about a sixteenth
  of the strip's width and at least 9 pixels, cuts its one label off.
- `--shrink N` groups each column's lines by N from its top, and the last group may be short. A group
  shows its first line in a recorded loss, or else in a gap, or else with rock, or else its first.
  Across, it keeps the strip's pixels 0, N, 2N and so on, so a narrow row may fall between them.
- A shrunk strip has the hatching and the size of ruler that go with its shrunk width. A tick is on the
  group that has its depth, and the step between ticks grows so that they don't crowd.
- A shrunk export doesn't read all of the rock, so it may not notice a bad sample that it doesn't show.
- A PNG states its true pixels per meter of core, shrunk or not, to the nearest whole number, or nothing
  if that's 0.
- With `--column METERS`, column k starts k times METERS below the range's top line, at the nearest line,
  and none is empty. METERS is written as a depth is, in whole millimeters. Each column is the picture
  that its lines would make alone, so one with longer labels is wider. They're level at the top, with
  10 white pixels between them, and white below the shorter ones.
- `trace` counts a ruler, and the white to its right, as outside the core of that column. Below a
  column's end it says so if it has `--to` or `--column`. With neither, the depths go on below the core.
- `export` and `trace` exit with 2 for a shrink outside 1 to 1,000, a column that's shorter than one
  full-size line, or a picture over 2,000,000 pixels wide. `trace` only refuses an empty range if it has
  `--to` or `--column`.
- `--margin N`, from 0 to 1,000, cuts each row N tray pixels wider on both sides, before any shrinking.
  A margin's pixels count as that row's rock, and its blocks are cut out across the whole width.
- `export` and `trace` exit with 2 if the margin takes any row of the log outside its picture, even one
  that isn't shown, and name the first. It may reach the very edge.
- Otherwise they exit with 2, and name both rows, if the margin would put a tray pixel at two places in
  the hole's whole full-size strip, whatever the range. Margins may touch. They may also share pixels with
  what the strip doesn't show: a block, or rock that an overlap hides.
- A depth is drawn at its nearest line of pixels. A loss that's shorter than a pixel is refused.
- An export looks for a picture at its output when it starts, and again when it has been written. If the
  file there is in the hole's folder and can't be read, it stays, and the exit code is 3.
- An export that's larger than the free space where it's going is refused with exit code 3, and both
  sizes in bytes. For a link, that's the disk that it leads to. An old file of that name stays, and its
  size doesn't count as free. Where the system can't say how much is free, the export is tried.
- An export sets aside all of its disk space as it starts. Ctrl-C, SIGTERM and SIGHUP give it back, if
  the disk answers within 30 s. SIGKILL, a second Ctrl-C or a power cut leaves a hidden file of that size.
  The next export to the same name removes it, before it asks how much is free.
- Depths are whole millimeters from 0 to 100,000 m. Pictures are at most 1,000,000 pixels on a side,
  at 1 to 1,000,000 pixels per meter. A saved picture has at most 2,147,483,647 lines, in either format.
- Only a whole line can be a comment, so a picture's name may have spaces or a `#`.
- Lines end with LF or CR LF. Every command refuses a line that has text on both sides of a carriage
  return, even a comment, with exit code 2 and its number, which goes by line feeds. A comment may have
  text after a form feed, a vertical tab, U+0085, U+2028 or U+2029.
