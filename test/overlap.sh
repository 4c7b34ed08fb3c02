#!/bin/sh
# Tries each way for the command's inputs and outputs to meet through real links and standard
# streams, which a simulated machine can't show.
set -eu

printf 'ncols 3 nrows 1 xllcorner 0 yllcorner 0 cellsize 1\n1 2 3\n' > grid
printf 'kind,name,x,y,z\nlevee,a,1.5,0,9\nlevee,a,1.5,1,9\n' > lines
printf 'ncols 3 nrows 1 xllcorner 0 yllcorner 0 cellsize 1\n1 9 3\n' > burned
printf 'conflict,row,column,x,y,height,levees,channels,culverts\n' > listed

# Runs the command, and keeps its exit code even if it's in a pipeline.
levees() {
  echo "levees $*" >&2
  "$PROGRAM" "$@" 2> err && echo 0 > code || echo $? > code
}

was_refused() { grep -qx 2 code && grep -q "$1" err; }

# The outputs can't share a pipe or a file, however they name it.
for out in - /dev/stdout /dev/fd/1 /dev/fd/3; do
  for list in /dev/stdout /dev/fd/1 /dev/fd/3; do
    levees grid lines -o $out -c $list 3>&1 | cat > got
    was_refused 'the same file'
    test ! -s got

    levees grid lines -o $out -c $list > got 3>&1
    was_refused 'the same file'
    test ! -s got
  done
done

# Nor can standard output be redirected to the list.
cp listed list
levees grid lines -o - -c list >> list
was_refused '^levees: --out and --conflicts are the same file'
cmp listed list

# A link to the list is still the list, even before that exists.
ln -s new ahead
levees grid lines -o ahead -c new
was_refused 'the same file'

# They can share /dev/null.
for out in - /dev/stdout /dev/fd/1 /dev/null; do
  for list in /dev/stdout /dev/fd/1 /dev/null; do
    levees grid lines -o $out -c $list > /dev/null
    grep -qx 0 code
  done
done

# Each may have a pipe of its own.
for out in - /dev/stdout /dev/fd/1; do
  { levees grid lines -o $out -c /dev/fd/3 | cat > out; } 3>&1 | cat > list
  grep -qx 0 code
  cmp burned out
  cmp listed list
done

# Runs the command with these outputs. `feed` says how it's given the file `input`.
with_input() {
  feed=$1
  shift
  case $feed in
    named) levees input lines "$@" ;;
    redirected) levees - lines "$@" < input ;;
    writable) levees - lines "$@" <> input ;;
    partly_read) { read -r _; levees - lines "$@"; } < input ;;
    as_stdin) levees /dev/stdin lines "$@" < input ;;
    as_descriptor) levees /dev/fd/4 lines "$@" 4< input ;;
    survey) levees grid input "$@" ;;
    survey_as_stdin) levees grid /dev/stdin "$@" < input ;;
  esac
}

# An input is never written, however it's given, and is burned if the outputs are elsewhere.
touch input
ln -s input link
ln input twin
for feed in named redirected writable partly_read as_stdin as_descriptor survey survey_as_stdin; do
  case $feed in survey*) source=lines ;; *) source=grid ;; esac
  { echo; cat $source; } > before
  cp before input
  for name in input link twin - /dev/stdout; do
    with_input $feed -o $name -c list >> input
    was_refused '^levees: --out is one of the inputs'
    cmp before input
  done

  for name in input link twin /dev/stdout; do
    with_input $feed -o out -c $name >> input
    was_refused '^levees: --conflicts is one of the inputs'
    cmp before input
  done

  rm out
  with_input $feed -o out -c list
  grep -qx 0 code
  grep . out | cmp burned -
done
