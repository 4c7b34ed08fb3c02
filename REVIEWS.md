# Reviews

## 2027-01-07, of commit 1dac60f
I found no wrong height, lost data or panic. There are two bugs, one of speed and one of cleaning up.

**Tried,** all through the built program:
- 6,000 random grids and surveys against a model of my own, in exact fractions. They had widths,
  decimals, missing data, lines on edges and corners, far points and crossings where strips join. Both
  outputs agreed every time, and burning 1,200 of the results again changed nothing.
- About 100 odd inputs: byte-order marks, line endings, quotes, exponents, spellings of no data, numbers
  at their limits, and files that were cut short or given twice.
- Links, pipes, closed and full streams, outputs that are inputs, signals and `nohup`.
- 100 million cells, with thin and wide lines of up to 100,000 points.

### Bugs
Both use a grid of 10,000 by 10,000 cells of 15.25, with `cellsize 1` and its corner at 0, 0. The survey
has a column `w` of widths, and the run has `--width w`.

**1. A wide river takes minutes and gigabytes if each of its stretches has its own name,** as when a GIS
exports a line by segments.
- Input: a channel of 2,001 points, with x = 100 + 9800 t, y = 5000 + 1500 sin(12 t) and z = 10 - 5 t, to
  three decimals, for t = 0, 1/2000, … 1. Give it once as one line, and once as 2,000 lines of two points.
- Right: about the same time for both. The stretches are the same, the burned grid is the same in every
  byte, and README.md says that time grows with the cells that each stretch takes.
- Seen:

  | Width | As one line | As 2,000 lines |
  |-|-|-|
  | 200 | 0.9 s, 14 MB | 7 s, 302 MB |
  | 500 | 3.4 s, 25 MB | 44 s, 1.3 GB |
  | 1,000 | 8.3 s, 47 MB | 163 s, 3.8 GB |

**2. Ctrl-C, SIGTERM or SIGHUP leaves the unfinished files behind, if the run is busy with a slow strip.**
- Input: one channel 1,000 wide, of 100,001 evenly spaced points from (100, 5000, 10) to (9900, 5000, 5),
  with both outputs going to files. Send one signal after 8 seconds. Left alone, the run takes 207 s.
- Right: the unfinished files are removed. NOTES.md says so of all three signals, and excepts only a kill
  or a power loss.
- Seen: after 5 seconds it prints "stopped: the grace period after a signal ran out" and ends. Two hidden
  `.saving~` files stay, one of them 269 MB. With 10,001 points, one Ctrl-C cleans up, but a second one
  half a second later leaves them too. The old outputs are unharmed, and the next run that writes the
  same outputs removes the leftovers.

### For the owner to decide
Each of these follows from a written rule, but could hurt a user. All but the last exit with 0. Unless
it says otherwise, the grid is 7 by 5 cells of 10 m with ground of 5 and its corner at 0, 0, and a dike
with a crest of 8 runs along y = 25.

1. **A ditch carries a culvert's reach to another channel's crossing.** A sluice with a floor of 4 crosses
   the dike at x = 15, and a drain with a bed of 1 crosses at x = 25, where it's `blocked`. Add a ditch with
   a bed of 4.5 along y = 21, which crosses nothing. The drain's cell is now `opened`, down to 1, though the
   drain has no culvert. The ticket for widths allows that, but NOTES.md says that a culvert "can't reach
   another channel's crossing".
2. **Names alone say where a line ends.** Two pipes at x = 5 and x = 65, in neighboring rows and both called
   `pipe`, become one culvert, which opens all 7 cells of the dike. And if the dike's name changes from
   `dike` at x = 15 to `Dike` at x = 55, three cells stay at 5, with "no conflicts".
3. **A missing `z` that's above -9999 is burned.** With `NODATA_value -999`, a `z` of -999 in the dike's
   middle gives `8 5 5 5 5 5 8`, with "no conflicts". A `z` of 0 leaves a gap too.
4. **Only the total of the cells is checked.** A grid with `ncols` and `nrows` swapped, or with one row short
   and another long, is burned in the wrong cells, with no warning about its shape.
5. **A culvert opens all that it shares with a levee, however far away they meet.** One that crosses the dike
   400 m outside the grid, and then follows its foot along y = 21, opens all 7 cells.
6. **Rounding outward magnifies a float's noise.** A crest of 8.10000038, which is 8.1 in single precision,
   is 8.2 with `--decimals 1`. A bed of 2.9999999999999996 is 2 with `--decimals 0`. This bears on the open
   question in NOTES.md.
7. **No data has to equal `NODATA_value` in double precision.** With -9999.9 in the header and
   -9999.900390625 in a cell, which are the same in single precision, a channel leaves that hole in its bed,
   with "no conflicts".
8. **Width can vanish.** One blank width makes both of its stretches thin, without a word. A levee 40 m wide
   whose line is 1 m outside the grid raises nothing, and is only listed as `outside`. So is a thin one
   exactly on the right edge, with a `cellsize` of 0.000833333333333.
9. **A failure can leave the new list beside the old grid,** as `--out /dev/full` shows. It exits with 2.

## 2027-01-07, a second review, of commit 7ca1928
I found no new bug. The code hasn't changed since the first review, so its two bugs are still open.

**Tried,** all through the built program, and mostly where the first review didn't look:
- 12,000 random cases against a new model in exact fractions. They had cells in degrees and feet, cell
  sizes from 1e-18 to 1e9, `xllcenter`, origins 900 million cells away, positions and heights at their
  limits, and culverts that miss a levee by less than the grid keeps. Both outputs agreed every time.
- Water run through 3,600 slanted crossings. Those with a channel, whole or in two parts, all ran.
- Sixteen runs at once on the same outputs, a grid replaced during a run, the program piped into itself,
  a limit on file size, nonblocking pipes, odd paths and options, and 630 signals at different moments.
  No output file was partly written, and no input was overwritten.
- Other shapes of large input: 900,000 lines over a whole country, 300,000 in 100 cells, 20 million rows,
  5 million columns, 4 million conflicts, and wide lines with noisy heights. The slowest took 36 s. The
  most memory was 3 GB, for lines that take 50 million cells of one strip, as README.md allows.

### For the owner to decide
These go on from the nine above, with the same grid and dike unless it says otherwise. None breaks a
written rule, and all but 11 exit with 0.

10. **A short culvert with no channel can be listed as `opened` and still be shut.** Make the dike 20 m
    wide, with a thin culvert from (35, 21) to (35, 29) and a floor of 1. The dike gets a pit with crests
    of 8 all around it, and the list has one `opened` row and nothing else. A thin dike from (0, 3) to
    (47, 50), with a culvert from (22, 28) to (28, 22), opens only at a corner, so no water passes by the
    cells' sides. With 30 m cells and a 15 m pipe square across a thin dike, 43 of 400 random crossings
    were shut like that.
11. **Ctrl-C often leaves the new list beside the old grid, without a word.** This is case 9, but it isn't
    rare. On 100 million cells with one thin levee, it happened for 14 of 30 signals spread evenly over
    the run. The run does end by the signal.
12. **A second burn doesn't know the first one's levees.** Burn the dike, and pipe the result into a run
    with only a channel along x = 35, with a bed of 1. The dike's row is `8 8 8 1 8 8 8`, and both runs say
    "no conflicts". In one survey, it would be `blocked`. README.md doesn't warn against burning in steps.
13. **A survey can lose or gain a stretch unseen.** Each of these says "no conflicts":
    - It's cut short in its last number. A crest of 12.5 at both ends, with the file's last four bytes
      gone, gives `12.5 10.858 9.215 7.572 5.929 5 5`. The only sign is that the last line has no ending.
      A grid that's cut inside its last cell is accepted too.
    - It has ditto marks in a column that's ignored. With points at x = 0, 5 and 70, and notes of `clay`,
      `"` and `"`, the last row is read as part of a quoted note. The dike's row is `8 5 5 5 5 5 5`.
    - Its only line is pasted twice. A levee through (5, 5), (5, 45) and (65, 45) gains a wall from its
      end back to its start. That's case 2 by another road.
14. **A grid that's overwritten in place during a run is burned as a mix of the two.** With `cp` over it
    while the output's reader was slow, 3 rows came from the old grid and 9,997 from the new. One that's
    replaced by `mv` is read whole, as it was.
15. **`--width ""` picks a column with no heading,** such as the row numbers that pandas and R write. So
    with an unset shell variable, a dike in rows numbered 40 and 41 is 40 m wide, and raises all 35 cells.
16. **Names go into the list as they are.** A channel called `=1+1` is written as `=1+1`, which a
    spreadsheet would run as a formula. That matters if surveys come from outsiders.
