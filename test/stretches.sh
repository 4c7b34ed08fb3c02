#!/bin/sh
# Burns a winding river that's 500 cells wide into 100 million cells, once as one line and once as
# 2,000 lines of two points. The grids have to match, and the second may take three times as long.
set -eu

# Prints the survey. With 1, each stretch has its own name.
survey() {
  awk -v cut="$1" 'function point(name, t) {
      printf "channel,%s,%.3f,%.3f,%.3f,500\n", name, 100 + 9800 * t, 5000 + 1500 * sin(12 * t), 10 - 5 * t
    }
    BEGIN {
      print "kind,name,x,y,z,width\nlevee,Dike,5000.5,0,20,\nlevee,Dike,5000.5,10000,20,"
      for (n = 0; n < 2000; n++) {
        if (cut || n == 0) point("River" cut * n, n / 2000)
        point("River" cut * n, (n + 1) / 2000)
      }
    }'
}

grid() {
  printf 'ncols 10000\nnrows 10000\nxllcorner 0\nyllcorner 0\ncellsize 1\n'
  yes "$(yes 15.25 | head -n 10000 | tr '\n' ' ')" | head -n 10000
}

# `times` goes by the processor's time, so other work on the machine doesn't count.
for cut in 0 1; do
  survey $cut > lines
  grid | {
    "$PROGRAM" - lines --width width --out - --conflicts list 2> summary$cut
    times > times$cut
  } | cksum > sum$cut
done

grep -q 'blocked, .* narrowed$' summary0
cmp summary0 summary1
cmp sum0 sum1
awk -F '[ms]' 'FNR == 2 { took[++runs] = 60 * $1 + $2 }
  END { print took[1] " s and " took[2] " s"; exit took[2] > 3 * took[1] }' times0 times1
