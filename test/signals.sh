#!/bin/sh
# Stops runs that are busy or stuck, which a simulated machine can't show. Each has to end by its
# signal within 10 seconds, without a word, and leave the folder as it was.
set -eu

# The river is 1,000 cells wide and has 100,001 points, so its first strip takes many seconds.
{
  printf 'ncols 10000\nnrows 200\nxllcorner 0\nyllcorner 4900\ncellsize 1\n'
  yes "$(yes 15.25 | head -n 10000 | tr '\n' ' ')" | head -n 200
} > grid

awk 'BEGIN {
  print "kind,name,x,y,z,width"
  for (n = 0; n <= 100000; n++) printf "channel,River,%.3f,5000,%.3f,1000\n", 100 + 0.098 * n, 10 - n / 20000
}' > river

# So does a cell with 100,000 thin levees and as many culverts.
awk 'BEGIN {
  print "kind,name,x,y,z,width"
  for (n = 0; n < 200000; n++) print "levee,a" int(n / 2) ",0.2,5000.5,20,"
  for (n = 0; n < 200000; n++) print "culvert,b" int(n / 2) ",0.8,5000.5,3,"
}' > crowd

# Each hole in this grid is listed with the names of 40,000 lines.
{
  printf 'ncols 500\nnrows 20\nxllcorner 0\nyllcorner 0\ncellsize 1\n'
  yes nan | head -n 10000
} > holes

awk 'BEGIN {
  print "kind,name,x,y,z,width"
  for (n = 0; n < 80000; n++) print "channel," int(n / 2) ",250.5,10.5,3,1000"
}' > names

# This one is quick, but has more conflicts than a pipe can hold.
cat > ditch <<END
kind,name,x,y,z,width
levee,Dike,0,5000,20,
levee,Dike,10000,5000,20,
channel,Ditch,0,5000,3,
channel,Ditch,10000,5000,3,
END

# Starts a run with these arguments, and sends the signal soon after it has begun a file. timeout
# passes that on, and is there because a shell's own background jobs ignore Ctrl-C.
stop() {
  signal=$1
  shift
  echo "$signal: $*" >&2
  mkdir saved
  echo old | tee saved/out > saved/list
  timeout --foreground -s KILL 60 "$PROGRAM" "$@" --width width 2> err &
  while kill -0 $! && ! ls -A saved | grep -q saving; do sleep 0.1; done
  sleep 0.5
  sent=$(date +%s)
  kill -s $signal $!
  code=0
  wait $! || code=$?
  test $(($(date +%s) - sent)) -le 10
  test "$(kill -l $code)" = $signal
  test "$(ls -A saved | tr '\n' ' ')" = 'list out '
  test "$(cat saved/* err | tr '\n' ' ')" = 'old old '
  rm -r saved
}

for signal in INT TERM HUP; do
  for lines in river crowd; do stop $signal grid $lines -o saved/out -c saved/list; done
done

stop TERM holes names -o saved/out -c saved/list

# Either output may be a pipe that nobody opens, or one that nobody reads.
mkfifo pipe
stop TERM grid ditch -o saved/out -c pipe
stop INT grid ditch -o pipe -c saved/list

exec 3<> pipe
for stuck in pipe /dev/fd/3 /dev/stdout; do
  stop HUP grid ditch -o saved/out -c $stuck >&3
  stop TERM grid ditch -o $stuck -c saved/list >&3
done

stop INT grid ditch -o - -c saved/list >&3

# So may the grid be one that stops coming.
mkfifo feed
exec 4<> feed
head -c 100000 grid >&4 &
stop TERM feed ditch -o saved/out -c saved/list
