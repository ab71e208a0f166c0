#!/bin/sh
# Runs the built program, $PROGRAM, on a tiny hole.
set -eu

mkdir hole
printf 'P6 2 1 255\nabcdef' > hole/tray.ppm
printf 'resolution 1000\ntray tray.ppm\nrow A 0 0 2 1 left\ndepth 3\n' > hole/log.txt
"$PROGRAM" check hole > out
grep -q '^3.000-3.002 m  1 tray, 1 row' out
"$PROGRAM" --help | grep -q usage
