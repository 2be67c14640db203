#!/bin/sh
# Runs the built program, $PROGRAM, on real files. It starts in an empty folder.
set -eu

# Prints a box that reaches from the origin to the three coordinates given.
box() {
  for z in 0 "$3"; do printf 'v 0 0 %s\nv %s 0 %s\nv %s %s %s\nv 0 %s %s\n' "$z" "$1" "$z" "$1" "$2" "$z" "$2" "$z"; done
  printf 'f %s %s %s\n' 1 3 2  1 4 3  5 6 7  5 7 8  1 2 6  1 6 5  2 3 7  2 7 6  3 4 8  3 8 7  4 1 5  4 5 8
}

expect_line() {
  tr -s ' ' < "$1" | grep -qxF -- "$2" || { echo "expected '$2' in $1, but got: $(cat "$1")"; exit 1; }
}

mkdir stope
box 4 6 10 > stope/design.obj
box 4.5 6 9 > stope/scan.obj
"$PROGRAM" stope > out
expect_line out 'overbreak 27,000 27,000,000,000 27.000 11.3%'
expect_line out 'underbreak 24,000 24,000,000,000 24.000 10.0%'

code=0
"$PROGRAM" missing stope > again 2> err || code=$?
test "$code" = 1
expect_line err 'stope-solid: missing: no such file or folder'
diff out again

# Each of 200,000 levels has 25 grams of overbreak, and they still add up to the total's 5 tonnes.
mkdir shaft
box 0.01 0.01 2000 > shaft/design.obj
box 0.02 0.01 2000 > shaft/scan.obj
"$PROGRAM" --voxel 10 --level-height 0.01 --density 25 shaft > tonnes
test "$(awk '$2 == "to" { levels++; sum += $6 } END { print levels, sum }' tonnes)" = '200000 5'
test "$(awk '$1 == "total" { printf "%s ", $4 }' tonnes)" = '5 5 '

# A Mac has no such device.
if [ -c /dev/full ]; then
  code=0
  "$PROGRAM" stope > /dev/full 2> err || code=$?
  test "$code" = 3
  grep -q '^stope-solid: the output is incomplete' err
fi

"$PROGRAM" --help | grep -q usage
