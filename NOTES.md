# Notes

## Open questions about the spec
- **Which picture formats are "raw tray pictures"?** We read binary PPM and PGM, the uncompressed
  pixels that raw converters write. JPEG, TIFF and camera files have to be converted first.
- **Should rock be stretched to fit between two depth markers?** We never stretch it. All of a
  hole's pictures share one resolution, and what doesn't fit the markers is a gap or an overlap.
- **What does the strip show where depth claims overlap?** A recorded loss if there is one, and
  otherwise the rock that comes first in the log. An overlap is reported, and doesn't stop an export.
- **Does an overlap of less than a pixel count?** We compare depths in whole lines, since rock is only
  measured to a pixel, so one may go unreported. At 1,000 pixels per meter or more, that's under 1 mm.
- **Do two trays conflict if only their markers overlap?** Say that one's rock ends at 1.100 m and its
  last marker says 1.200, and another starts at 1.150. We report only a gap, since trays may be listed in
  any order and no two pieces share a depth. We could instead report any tray that starts inside another.
- **Is "a scale" a ruler or a zoom?** We draw a depth ruler, and export at full resolution. A range that's
  shorter than a label, which is about a sixteenth of the strip's width, cuts its one label off.
- **Should ends that match neither way round be flagged?** We flag whichever way is better, so rubble gets
  false flags, and `check` exits with 1 until each is dismissed. A stricter test would miss more reversals.
- **Should an export that's larger than the free space be refused at once?** We try it, since a disk may
  compress. So it can fill the disk for a moment before it fails and removes its draft.

## Rules that must always hold
1. Every rock pixel in the strip is a copy of one tray pixel, and I can ask which one.
2. Rock is only turned. It's never mirrored, stretched or blended, and no tray pixel is used twice.
3. Missing core is a gap of the length that I recorded, and no rock is drawn in it.
4. Whenever two things claim the same depth, I'm told.
5. No row is reversed unless I approved it.
6. An export never damages my pictures or my log, and is either whole or not there.

## Other rules that a user would notice
- Marks at the same place apply in the order that they're written. Blocks may overlap each other.
- A reversal turns everything from a row's first rock to its last, including the marks in between, so
  a depth marker inside the row can make a new gap or overlap. Marks at the row's ends stay put.
- The last `approve` for a row stands. It names a direction, so it can't reverse a row twice.
- Only `check` looks for reversals. It compares rows that are neighbors by depth and no more than
  20 mm apart, and says how many rows had no such neighbor.
- Core that runs past a later marker in its tray is reported as an `overrun`, unless all of that
  length is already an overlap. Trays that start with a marker may be listed in any order.
- Every row needs its own name and every tray its own picture, and two rows can't share pixels. Two
  names for one file, as by a link, count as one picture.
- Pictures have to be in or below the hole's folder, and all of them have to be there for `check`,
  `export` and `trace`. Gray and 16-bit pictures are converted to 8-bit color.
- If a picture's size or modification time changes while `check` or `export` is using it, they stop with
  exit code 2, and nothing is saved.
- The strip is as wide as the widest row, and narrower rows are centered on white. Depths above or
  below all that's logged are white too.
- A depth is drawn at its nearest line of pixels. A loss that's shorter than a pixel is refused.
- An export sets aside all of its disk space as it starts, if it fits. Ctrl-C, SIGTERM and SIGHUP give it
  back, if the disk answers within 30 s. SIGKILL, a second Ctrl-C or a power cut leaves a hidden file of
  that size, until the next export to the same name.
- Depths are whole millimeters from 0 to 100,000 m. Pictures are at most 1,000,000 pixels on a side,
  at 1 to 1,000,000 pixels per meter. An export has at most 2,147,483,647 lines, in either format.
- Only a whole line can be a comment, so a picture's name may have spaces or a `#`.
