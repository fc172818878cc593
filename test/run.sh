#!/bin/sh
# Runs the built program, $PROGRAM, on real files. It starts in an empty folder.
set -eu

printf 'P3 3 1 255  0 0 0  0 0 0  255 0 0\n' > in.ppm
"$PROGRAM" in.ppm out
printf 'palette 000000 ff0000\n0 0 1\n' | diff - out/old.txt

# The original isn't overwritten when it's named through a link.
ln -s out/old.ppm link.ppm
code=0
"$PROGRAM" link.ppm out 2> err || code=$?
test "$code" = 2
grep -q 'would be overwritten' err

# Nor when a name in OUT is a link to it, of either kind.
cp in.ppm kept.ppm
mkdir hard soft
ln in.ppm hard/new.ppm
ln -s ../in.ppm soft/new.ppm
for folder in hard soft; do
  code=0
  "$PROGRAM" in.ppm "$folder" 2> err || code=$?
  test "$code" = 2
  test "$(ls "$folder")" = new.ppm
  cmp in.ppm kept.ppm
done
