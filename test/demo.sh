#!/bin/sh
# Takes the built program, $PROGRAM, through README.md's example.
set -eu

python3 "$(dirname "$0")/../demo/make_hole.py" hole

code=0
"$PROGRAM" check hole > report || code=$?
test "$code" = 1
diff - report <<'END'
40.000-48.100 m  2 trays, 8 rows, 120 pixels wide
40.700-40.820 m  lost: 0.120 m, recorded on line 6
42.120-43.120 m  reversal: row 1C runs right, but meets its neighbors better running left
43.600-43.620 m  overlap: 0.020 m claimed by row 1D at 1040..1080 (shown) and row 1D at 1000..1040
To settle a reversal either way: corestrip approve HOLE ROW DIRECTION
END

# A mislabeled second tray changes no flag, and leaves no row unchecked.
cp hole/log.txt log
for depth in 40.500 41.120; do
  awk -v depth="$depth" '{ print } /^row 2A / { print "  depth " depth }' log > hole/log.txt
  test "$("$PROGRAM" check hole | grep reversal)" = "$(grep reversal report)"
done
cp log hole/log.txt

test "$("$PROGRAM" trace hole 0 4240)" = "42.120 m  row 1C, at x 40, y 479 in tray1.ppm"
"$PROGRAM" approve hole 1C left
test "$("$PROGRAM" trace hole 0 4240)" = "42.120 m  row 1C, at x 2039, y 360 in tray1.ppm"
test "$("$PROGRAM" check hole | grep -c reversal)" = 0

test "$("$PROGRAM" export hole -o whole.png 2> warnings)" = "40.000-48.100 m  saved, 182 by 16200 pixels"
grep overlap report | diff - warnings

test "$("$PROGRAM" export hole -o strip.png --from 40.5 --to 41.5)" \
  = "40.500-41.500 m  saved, 182 by 2000 pixels"
for range in "--from 40.5 --to 41.5" "--from 40.5"; do
  test "$("$PROGRAM" trace hole 60 100 $range)" = "40.550 m  row 1A, at x 1140, y 99 in tray1.ppm"
done

test "$("$PROGRAM" export hole -o plate.png --shrink 4 --column 1.5)" \
  = "40.000-48.100 m  saved, 602 by 750 pixels in 6 columns"
test "$("$PROGRAM" trace hole 120 100 --shrink 4 --column 1.5)" \
  = "41.700 m  row 1B, at x 879, y 272 in tray1.ppm"

test "$("$PROGRAM" export hole -o wide.png --margin 8)" = "40.000-48.100 m  saved, 198 by 16200 pixels"
test "$("$PROGRAM" trace hole 0 100 --margin 8)" = "40.050 m  row 1A, at x 140, y 167 in tray1.ppm"
