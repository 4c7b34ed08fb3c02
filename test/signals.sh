#!/bin/sh
# Stops runs that are busy or stuck, which a simulated machine can't show. Each has to end by its
# signal, without a word, and leave the folder as it was.
set -eu

# The river is 1,000 cells wide and has 100,001 points, so its first strip takes many seconds.
{
  printf 'ncols 10000\nnrows 200\nxllcorner 0\nyllcorner 4900\ncellsize 1\n'
  yes "$(yes 15.25 | head -n 10000 | tr '\n' ' ')" | head -n 200
} > grid

awk 'BEGIN {
  print "kind,name,x,y,z,width"
  for (n = 0; n <= 100000; n++) printf "channel,River,%.3f,5000,%.3f,1000\n", 100 + 0.098 * n, 10 - n / 20000
}' > river

# Starts a run with these arguments, and sends the signal soon after it has begun a file. timeout
# passes that on, and is there because a shell's own background jobs ignore Ctrl-C.
stop() {
  signal=$1
  shift
  echo "$signal: $*" >&2
  mkdir saved
  echo old | tee saved/out > saved/list
  timeout --foreground -s KILL 60 "$PROGRAM" "$@" --width width 2> err &
  while kill -0 $! && ! ls -A saved | grep -q saving; do sleep 0.1; done
  sleep 0.5
  kill -s $signal $!
  code=0
  wait $! || code=$?
  test "$(kill -l $code)" = $signal
  test "$(ls -A saved | tr '\n' ' ')" = 'list out '
  test "$(cat saved/* err | tr '\n' ' ')" = 'old old '
  rm -r saved
}

for signal in INT TERM HUP; do stop $signal grid river -o saved/out -c saved/list; done
