#!/bin/sh
# Burns a dike of 100,000 points with 30,000 culverts, and a channel that's split 20,000 times.
set -eu

awk 'BEGIN {
  print "ncols 10000\nnrows 3\nxllcorner 0\nyllcorner 0\ncellsize 10"
  for (cell = 0; cell < 30000; cell++) print 5
}' > grid

# Each of the dike's cells has three culverts. One is a millimeter short, one is short by less than
# the grid can tell, and in every other cell the last one touches.
awk 'BEGIN {
  print "kind,name,x,y,z"
  for (x = 0; x < 100000; x++) print "levee,Dike," x ",18,8"
  for (cell = 0; cell < 10000; cell++) {
    split("17.999 17.999999999999 " (cell % 2 ? 17 : 18), ends)
    for (n = 1; n <= 3; n++) {
      start = "culvert,c" cell "-" n "," (10 * cell + n)
      print start ",12,3\n" start "," ends[n] ",3"
    }
  }
  for (n = 0; n <= 40000; n++) print "channel,Brook," (2 * n) "," (n % 2 ? -5 : 5) ",5"
}' > lines

"$PROGRAM" grid lines --out out --conflicts list 2> summary
conflicts="5,000 blocked, 5,000 opened, 1 outside, 20,000 split, 25,000 no_levee"
grep -qx "levees: changed 10,000 cells; conflicts: $conflicts" summary
