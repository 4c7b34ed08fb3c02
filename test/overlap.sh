#!/bin/sh
# Tries each way for the command's inputs and outputs to meet through its standard streams, which a
# simulated machine can't show.
set -eu

printf 'ncols 3 nrows 1 xllcorner 0 yllcorner 0 cellsize 1\n1 2 3\n' > grid
printf 'kind,name,x,y,z\nlevee,a,1.5,0,9\nlevee,a,1.5,1,9\n' > lines
printf 'ncols 3 nrows 1 xllcorner 0 yllcorner 0 cellsize 1\n1 9 3\n' > burned
printf 'conflict,row,column,x,y,height,levees,channels,culverts\n' > listed

# Runs the command, and keeps its exit code even if it's in a pipeline.
levees() {
  echo "levees $*" >&2
  "$PROGRAM" "$@" 2> err && echo 0 > code || echo $? > code
}

was_refused() { grep -qx 2 code && grep -q "$1" err; }

# The outputs can't share a pipe or a file, however they name it.
for out in - /dev/stdout /dev/fd/1 /dev/fd/3; do
  for list in /dev/stdout /dev/fd/1 /dev/fd/3; do
    levees grid lines -o $out -c $list 3>&1 | cat > got
    was_refused 'the same file'
    test ! -s got

    levees grid lines -o $out -c $list > got 3>&1
    was_refused 'the same file'
    test ! -s got
  done
done

# They can share /dev/null.
for out in - /dev/stdout /dev/fd/1 /dev/null; do
  for list in /dev/stdout /dev/fd/1 /dev/null; do
    levees grid lines -o $out -c $list > /dev/null
    grep -qx 0 code
  done
done

# Each may have a pipe of its own.
for out in - /dev/stdout /dev/fd/1; do
  { levees grid lines -o $out -c /dev/fd/3 | cat > out; } 3>&1 | cat > list
  grep -qx 0 code
  cmp burned out
  cmp listed list
done
