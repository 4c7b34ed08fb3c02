#!/bin/sh
# Burns the widest river that a survey may have, with a point in each of 500 cells, so that hundreds
# of its stretches take each cell. A dike crosses it, and every byte of the grid is compared.
set -eu

# Prints the grid. The river runs down the middle column, from the center of row 500 to that of
# row 999, counting from 0. The dike takes the rows from 748 to 752.
grid() {
  awk -v burned="$1" 'BEGIN {
    print "ncols 1201\nnrows 1500\nxllcorner 0\nyllcorner -1500\ncellsize 1"
    for (row = 0; row < 1500; row++) {
      down = row < 500 ? 500 - row : row > 999 ? row - 999 : 0
      for (across = -600; across <= 600; across++) {
        height = 5
        if (burned && down * down + across * across <= 500 * 500) height = 2
        if (burned && row >= 748 && row <= 752) height = 8
        printf "%d ", height
      }
      print ""
    }
  }'
}

awk 'BEGIN {
  print "kind,name,x,y,z,width\nlevee,Dike,0,-750.5,8,4\nlevee,Dike,1201,-750.5,8,4"
  for (row = 500; row <= 999; row++) print "channel,River,600.5,-" row ".5,2,1000"
}' > lines

grid 0 | "$PROGRAM" - lines --width width --out out --conflicts list 2> summary
grid 1 | cmp - out
grep -q "; conflicts: 5 blocked, 5,000 narrowed$" summary
