#!/bin/sh
# Burns a levee and a channel along the two diagonals of a grid of 25 million cells, which comes
# through a pipe, and compares every byte with the answer that's known for those lines.
set -eu

size=5001
last=$((size - 1))
middle=$((last / 2))

# Prints the grid. A diagonal goes through corners, so it takes three cells in each row.
grid() {
  awk -v size=$size -v burned="$1" '
    function put(column, text) {
      if (column >= 0 && column < size) line = substr(line, 1, 6 * column) text substr(line, 6 * column + 6)
    }
    BEGIN {
      printf "ncols %d\nnrows %d\nxllcorner 0\nyllcorner 0\ncellsize 1\n", size, size
      for (column = 0; column < size; column++) plain = plain "5.500 "
      for (row = 0; row < size; row++) {
        line = plain
        if (burned) {
          for (near = -1; near <= 1; near++) put(size - 1 - row + near, "1.125")
          for (near = -1; near <= 1; near++) put(row + near, "9.875")
        }
        print line
      }
    }'
}

cat > lines <<END
kind,name,x,y,z
levee,Dike,0,$size,9.875
levee,Dike,$size,0,9.875
channel,Brook,0,0,1.125
channel,Brook,$size,$size,1.125
END

grid 0 | "$PROGRAM" - lines --out out --conflicts list 2> summary
grid 1 | cmp - out

# Each line takes 3 * size - 2 cells, and they share five.
grep -qx "levees: changed 29,997 cells; conflicts: 5 blocked" summary
grep -qx "blocked,$((middle + 1)),$((middle + 1)),$middle.5,$middle.5,9.875,Dike,Brook," list

# With two decimals, the same cells change.
grid 0 | "$PROGRAM" - lines --decimals 2 --out rounded --conflicts list 2> rounded_summary
sed 's/9\.875/9.88/g; s/1\.125/1.12/g' out | cmp - rounded
cmp summary rounded_summary
rm rounded

# A reader that goes away leaves no list, and no temporary file.
mkdir empty
"$PROGRAM" out lines --out - --conflicts empty/list 2> err | head -c 1 > first
grep -q '^levees: ' err
rmdir empty

mkdir empty
"$PROGRAM" out lines --out /dev/stdout --conflicts empty/list 2> err | head -c 1 > first
rmdir empty
