#!/bin/sh
# Runs the built program, $PROGRAM, on real files. It starts in an empty folder.
set -eu

make_heap() {
  mkdir -p heap/rip
  echo one > heap/rip/a.mp3
  echo words > heap/rip/a.lrc
  echo art > heap/rip/cover.jpg
  printf 'path,artist,album,title,track\n%s/heap/rip/a.mp3,Ada,Tides,Ebb,1/2\n' "$(pwd -P)" > tags.csv
}

expect_shelved() {
  test "$(cat "$1/Ada/Tides/01 Ebb.mp3" "$1/Ada/Tides/01 Ebb.lrc" "$1/Ada/Tides/cover.jpg" | tr "\n" " ")" = "one words art "
  test ! -e heap/rip
  test ! -e "$1/.albums-unfinished.json"
}

# The preview changes nothing, and the export may come from a pipe.
make_heap
"$PROGRAM" tags.csv heap shelf > out
grep -qF '01 Ebb.mp3  <- rip/a.mp3' out
grep -qF 'MISSING track 2' out
test ! -e shelf
cat tags.csv | "$PROGRAM" /dev/stdin heap shelf | diff out -

# Nothing moves if the preview can't be shown.
if [ -e /dev/full ]; then
  if "$PROGRAM" tags.csv heap shelf --move > /dev/full 2> err; then exit 1; fi
  test -e heap/rip/a.mp3
fi

# The shelf may be beside the heap, inside it, or the heap itself.
for shelf in shelf heap/sorted heap; do
  rm -rf heap
  make_heap
  "$PROGRAM" tags.csv heap "$shelf" --move > out
  expect_shelved "$shelf"
done

# The shelf remembers what's missing.
"$PROGRAM" --missing heap > out
grep -qF 'MISSING track 2' out

# A tree that's sorted already is left alone, and an export inside it isn't taken for lyrics.
printf 'path\tartist\talbum\ttitle\ttrack\nAda/Tides/01 Ebb.mp3\tAda\tTides\tEbb\t1/2\n' > heap/lyrics.txt
"$PROGRAM" heap/lyrics.txt heap heap > out
grep -qF "There's nothing to move." out
if grep -qF lyrics.txt out; then exit 1; fi

# Links are left behind, and what they lead to isn't touched.
rm -rf heap shelf
make_heap
mkdir outside
echo other > outside/b.mp3
ln -s ../outside heap/linked
printf 'linked/b.mp3,Ada,Tides,Flow,2/2\n' >> tags.csv
"$PROGRAM" tags.csv heap shelf --move > out
expect_shelved shelf
grep -qF "linked: it's a link" out
test -e outside/b.mp3
