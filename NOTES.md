# Notes

## Open questions about the spec
- **Should a comment be refused for other characters that an editor may show as a line's end?** We only
  refuse a carriage return, so that other logs still open. Text after a form feed, a vertical tab,
  U+0085, U+2028 or U+2029 is still part of the comment.

## Rules that must always hold
1. Every rock pixel in the strip is a copy of one tray pixel, and I can ask which one.
2. Rock is only turned. It's never mirrored, stretched or blended, and no tray pixel is used twice.
3. Missing core is a gap of the length that I recorded, and no rock is drawn in it.
4. Whenever two things claim the same depth, I'm told. That goes for two trays too, whatever order
   they're listed in.
5. No row is reversed unless I approved it.
6. An export never damages my pictures or my log, and is either whole or not there.
7. An export that's known not to fit writes nothing.

## Other rules that a user would notice
- Marks at the same place apply in the order that they're written. Blocks may overlap each other.
- A reversal turns everything from a row's first rock to its last, including the marks in between, so
  a depth marker inside the row can make a new gap or overlap. Marks at the row's ends stay put.
- The last `approve` for a row stands. It names a direction, so it can't reverse a row twice.
- Only `check` looks for reversals. It compares rows that are neighbors by depth and no more than
  20 mm apart, and says how many rows had no such neighbor.
- A row is flagged whichever way fits better, even in rubble, where neither way matches.
- Core that runs past a later marker in its tray is reported as an `overrun`, unless all of that
  length is already an overlap. Trays that start with a marker may be listed in any order.
- A tray's span runs from the shallowest to the deepest depth that its own rock, losses and markers
  reach, with any approvals applied. Each pair of trays whose spans share depths is one `clash` for the
  whole shared range, unless all of that range is already an overlap, of any pieces. Spans that only
  touch share nothing, and nor does a span of no length.
- Findings that start at one depth go in the order of losses, gaps, overlaps, overruns, clashes and
  reversals. Clashes that tie go by the log's order of the first tray, and then of the second.
- Depths are compared in whole lines, so an overlap or a clash of under a pixel may go unreported.
- Where claims overlap, the strip shows a recorded loss, or else the rock that comes first in the log.
  No finding stops an export.
- All of a hole's pictures share one resolution. Rock that doesn't fit its markers is never stretched.
- Every row needs its own name and every tray its own picture, and two rows can't share pixels. Two
  names for one file, as by a link, count as one picture.
- We read binary PPM and PGM. JPEG, TIFF and camera files have to be converted first.
- Pictures have to be in or below the hole's folder, and all of them have to be there for `check`,
  `export` and `trace`. Gray and 16-bit pictures are converted to 8-bit color.
- If a picture's size or modification time changes while `check` or `export` is using it, they stop with
  exit code 2, and nothing is saved.
- The strip is as wide as the widest row, and narrower rows are centered on white. Depths above or
  below all that's logged are white too.
- The scale is a depth ruler, and an export is at full resolution. A range that's shorter than a label,
  which is about a sixteenth of the strip's width, cuts its one label off.
- A depth is drawn at its nearest line of pixels. A loss that's shorter than a pixel is refused.
- An export that's larger than the free space where it's going is refused with exit code 3, and both
  sizes in bytes. For a link, that's the disk that it leads to. An old file of that name stays, and its
  size doesn't count as free. Where the system can't say how much is free, the export is tried.
- An export sets aside all of its disk space as it starts. Ctrl-C, SIGTERM and SIGHUP give it back, if
  the disk answers within 30 s. SIGKILL, a second Ctrl-C or a power cut leaves a hidden file of that size.
  The next export to the same name removes it, before it asks how much is free.
- Depths are whole millimeters from 0 to 100,000 m. Pictures are at most 1,000,000 pixels on a side,
  at 1 to 1,000,000 pixels per meter. An export has at most 2,147,483,647 lines, in either format.
- Only a whole line can be a comment, so a picture's name may have spaces or a `#`.
- Lines end with LF or CR LF. Every command refuses a line that has text on both sides of a carriage
  return, even a comment, with exit code 2 and its number, which goes by line feeds.
