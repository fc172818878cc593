#!/bin/sh
# Runs the built program, $PROGRAM, on real files. It starts in an empty folder.
set -eu

printf 'P3 3 1 255  0 0 0  0 0 0  255 0 0\n' > in.ppm
"$PROGRAM" in.ppm out
printf 'palette 000000 ff0000\n0 0 1\n' | diff - out/old.txt

# The original isn't overwritten when it's named through a link.
ln -s out/old.ppm link.ppm
code=0
"$PROGRAM" link.ppm out 2> err || code=$?
test "$code" = 2
grep -q 'would be overwritten' err

# Nor when a name in OUT is a link to it, of either kind.
cp in.ppm kept.ppm
mkdir hard soft
ln in.ppm hard/new.ppm
ln -s ../in.ppm soft/new.ppm
for folder in hard soft; do
  code=0
  "$PROGRAM" in.ppm "$folder" 2> err || code=$?
  test "$code" = 2
  test "$(ls "$folder")" = new.ppm
  cmp in.ppm kept.ppm
done

# A color list is protected in the same ways.
printf '000000 ff0000\n' > list.hex
mkdir hard-list soft-list
ln list.hex hard-list/new.txt
ln -s ../list.hex soft-list/new.txt
for folder in hard-list soft-list; do
  code=0
  "$PROGRAM" in.ppm "$folder" --color-list list.hex 2> "$folder.err" || code=$?
  test "$code" = 2
  test "$(ls "$folder")" = new.txt
  test "$(cat list.hex)" = '000000 ff0000'
done
grep -q 'the color list is new.txt' hard-list.err
grep -q 'access is denied' soft-list.err  # The runtime follows no link out of OUT.

# A picture may be reached through a link that leads out of OUT.
mkdir art work
printf 'P3 1 1 255 0 0 0\n' > art/one.ppm
ln -s ../art work/pics
(cd work && "$PROGRAM" pics/one.ppm .)
printf 'palette 000000\n0\n' | diff - work/new.txt
test "$(ls art)" = one.ppm
