#!/bin/sh
# Runs the built program, $PROGRAM, on real files. It starts in an empty folder.
set -eu

printf 'path,album\na.mp3,X\n' > tags.csv
test "$("$PROGRAM" tags.csv)" = "1 file"
