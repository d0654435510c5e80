#!/bin/sh
# Runs the built program, $PROGRAM, on real files. It starts in an empty folder.
set -eu

mkdir heap
echo one > heap/a.mp3
printf 'path,artist,album,title,track\n%s/heap/a.mp3,Ada,Tides,Ebb,1/2\n' "$(pwd -P)" > tags.csv

"$PROGRAM" tags.csv heap shelf > out
grep -qF '01 Ebb.mp3  <- a.mp3' out
grep -qF 'MISSING track 2' out
test ! -e shelf

# The export may come from a pipe.
cat tags.csv | "$PROGRAM" /dev/stdin heap shelf | diff out -
