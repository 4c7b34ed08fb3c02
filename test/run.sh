#!/bin/sh
# Runs the built program, $PROGRAM, on real files and pipes. It starts in an empty folder.
# Outputs that overlap an input or each other are in overlap.sh.
set -eu

heading='ncols 3
nrows 1
xllcorner 0
yllcorner 0
cellsize 1'
printf '%s\n1.10 2.20 3.30\n' "$heading" > grid
printf '%s\n1.10 9 3.30\n' "$heading" > expected
printf 'kind,name,x,y,z\nlevee,a,1.5,0,9\nlevee,a,1.5,1,9\n' > lines

"$PROGRAM" grid lines --out out --conflicts list
cmp expected out

cat grid | "$PROGRAM" - lines --out - --conflicts list > piped
cmp expected piped

rm out
"$PROGRAM" - lines --out out --conflicts list < grid
cmp expected out

# An output may be an open pipe, as with a shell's >(command).
"$PROGRAM" grid lines --out /dev/fd/3 --conflicts list 3>&1 | cmp expected -

# It may be a named pipe too, or a link to one.
mkfifo named
ln -s named to_named
for out in named to_named; do
  timeout 60 cat named > piped &
  "$PROGRAM" grid lines --out $out --conflicts list
  wait $!
  cmp expected piped
done

# Both outputs may be thrown away, to see just the summary.
"$PROGRAM" grid lines --out /dev/null --conflicts /dev/null

# An output that can't be written leaves the other as it was, however it's named.
echo old > kept
for full in /dev/full /dev/stdout /dev/fd/3; do
  for outputs in "--out $full --conflicts kept" "--out kept --conflicts $full"; do
    code=0
    "$PROGRAM" grid lines $outputs > /dev/full 3> /dev/full 2> err || code=$?
    test "$code" = 2
    grep -q 'full' err
    grep -qx old kept
  done
done

"$PROGRAM" --help | grep -q usage
