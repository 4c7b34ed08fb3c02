#!/bin/sh
# Runs the built program, $PROGRAM, on real files and pipes. It starts in an empty folder.
set -eu

heading='ncols 3
nrows 1
xllcorner 0
yllcorner 0
cellsize 1'
printf '%s\n1.10 2.20 3.30\n' "$heading" > grid
printf '%s\n1.10 9 3.30\n' "$heading" > expected
printf 'kind,name,x,y,z\nlevee,a,1.5,0,9\nlevee,a,1.5,1,9\n' > lines

"$PROGRAM" grid lines --out out --conflicts list
cmp expected out

cat grid | "$PROGRAM" - lines --out - --conflicts list > piped
cmp expected piped

# An output may be an open pipe, as with a shell's >(command).
"$PROGRAM" grid lines --out /dev/fd/3 --conflicts list 3>&1 | cmp expected -

# It may be a named pipe too, or a link to one.
mkfifo named
ln -s named to_named
for out in named to_named; do
  timeout 60 cat named > piped &
  "$PROGRAM" grid lines --out $out --conflicts list
  wait $!
  cmp expected piped
done

# A link to an input is still that input.
ln -s grid link
code=0
"$PROGRAM" grid lines --out link --conflicts list 2> err || code=$?
test "$code" = 2
grep -q 'one of the inputs' err

# So is a file that's redirected to standard input.
code=0
"$PROGRAM" - lines --out grid --conflicts list < grid 2> err || code=$?
test "$code" = 2
grep -q 'one of the inputs' err

code=0
"$PROGRAM" - lines --out out --conflicts grid <> grid 2> err || code=$?
test "$code" = 2
grep -q 'one of the inputs' err

"$PROGRAM" - lines --out out --conflicts list < grid
cmp expected out

# Standard output mustn't be redirected to an input or to the list, but may share /dev/null.
for file in grid lines list; do
  cp $file before
  code=0
  "$PROGRAM" grid lines --out - --conflicts list >> $file 2> err || code=$?
  test "$code" = 2
  grep -q '^levees: --out ' err
  cmp before $file
done

"$PROGRAM" grid lines --out - --conflicts /dev/null > /dev/null

# The list mustn't go down the grid's pipe.
{ "$PROGRAM" grid lines --out - --conflicts /dev/stdout 2> err || echo $? > code; } | cat > piped
test ! -s piped
grep -qx 2 code

# Both outputs may be thrown away, to see just the summary.
"$PROGRAM" grid lines --out /dev/null --conflicts /dev/null

# A second name for an input is still that input.
ln grid twin
code=0
"$PROGRAM" grid lines --out out --conflicts twin 2> err || code=$?
test "$code" = 2
grep -q 'one of the inputs' err

# A link to the list is still the list, even before that exists.
ln -s new ahead
code=0
"$PROGRAM" grid lines --out ahead --conflicts new 2> err || code=$?
test "$code" = 2
grep -q 'the same file' err

# An output that can't be written leaves the other as it was, however it's named.
echo old > kept
for full in /dev/full /dev/stdout /dev/fd/3; do
  for outputs in "--out $full --conflicts kept" "--out kept --conflicts $full"; do
    code=0
    "$PROGRAM" grid lines $outputs > /dev/full 3> /dev/full 2> err || code=$?
    test "$code" = 2
    grep -q 'full' err
    grep -qx old kept
  done
done

"$PROGRAM" --help | grep -q usage
