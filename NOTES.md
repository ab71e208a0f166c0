# Notes

## Open questions about the spec
- **Which picture formats are "raw tray pictures"?** We read binary PPM and PGM, the uncompressed
  pixels that raw converters write. JPEG, TIFF and camera files have to be converted first.
- **Should rock be stretched to fit between two depth markers?** We never stretch it. All of a
  hole's pictures share one resolution, and what doesn't fit the markers is a gap or an overlap.
- **What does the strip show where depth claims overlap?** A recorded loss if there is one, and
  otherwise the rock that comes first in the log. An overlap is reported, and doesn't stop an export.
- **Is "a scale" a ruler or a zoom?** We draw a depth ruler, and export at full resolution.

## Rules that must always hold
1. Every rock pixel in the strip is a copy of one tray pixel, and I can ask which one.
2. Rock is only turned. It's never mirrored, stretched or blended, and no tray pixel is used twice.
3. Missing core is a gap of the length that I recorded, and no rock is drawn in it.
4. Whenever two things claim the same depth, I'm told.
5. No row is reversed unless I approved it.
6. An export never damages my pictures or my log, and is either whole or not there.
