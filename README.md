# levees

A flood model divides the land into square cells, and a narrow levee that's drawn carelessly lets water
slip between diagonal neighbors. This command burns surveyed levees, channels and culverts into such a
model's height grid, so that thin levees stay sealed and thin channels stay connected.

You give it a grid and a survey of lines. It raises the cells along each levee, lowers those along each
channel, and copies every other cell byte for byte. Where the two cross, the levee wins unless a culvert
is surveyed there. It writes the new grid, and a list of conflicts for you to check.

## Burning a survey
Run these two commands in this folder:

    stet build -o tmp/levees
    tmp/levees example/valley.asc example/survey.csv --out tmp/burned.asc --conflicts tmp/conflicts.csv

The grid, example/valley.asc, is a gentle slope about 5.5 m high, in cells of 10 m. In the survey, a dike
with a crest of 8 m crosses two streams, and only the left one has a culvert. Each row is a point of a line:

    kind,name,x,y,z,width
    levee,North dike,512000,5803055,8,20
    levee,North dike,512100,5803015,8,20
    channel,Mill brook,512015,5803070,3.5,20
    channel,Mill brook,512015,5803000,2.1,20
    channel,Field drain,512085,5803070,4,
    channel,Field drain,512085,5803000,4,
    culvert,Mill sluice,512015,5803052,3.1,2
    culvert,Mill sluice,512015,5803046,3,2

The run ignores the column of widths unless you ask for it, and prints this summary:

    levees: changed 24 cells; conflicts: 2 blocked, 2 opened

tmp/burned.asc has the old header and these heights, whose columns are lined up here:

    5.60  3.3    5.58  5.57  5.56  5.55  5.54  5.53  4  5.51
    8     3.066  5.53  5.52  5.51  5.50  5.49  5.48  4  5.46
    5.50  2.9    8     8     5.46  5.45  5.44  5.43  4  5.41
    5.45  2.7    5.43  8     8     8     8     5.38  4  5.36
    5.40  2.5    5.38  5.37  5.36  5.35  8     8     8  5.31
    5.35  2.3    5.33  5.32  5.31  5.30  5.29  5.28  8  8
    5.30  2.1    5.28  5.27  5.26  5.25  5.24  5.23  4  5.21

tmp/conflicts.csv says that the culvert lets the left stream through, and that the dike blocks the right one:

    conflict,row,column,x,y,height,levees,channels,culverts
    opened,2,2,512015,5803055,3.066,North dike,Mill brook,Mill sluice
    opened,3,2,512015,5803045,2.9,North dike,Mill brook,Mill sluice
    blocked,5,9,512085,5803025,8,North dike,Field drain,
    blocked,6,9,512085,5803015,8,North dike,Field drain,

The grid and `--out` may be `-`, for a pipe. The exit code is 0 on success, even with conflicts, 1 if
the grid or the survey is malformed, and 2 for a wrong command line or a file that can't be read or
written.

## Reading the conflicts
Rows and columns count from 1 at the top left. `x` and `y` are the cell's center, `height` is its final
height, and the last three columns name the lines that take it. `outside` and `split` go by the line
alone, whatever its width.

| Conflict | Meaning |
|-|-|
| `blocked` | A levee blocks a channel in this cell, or a culvert that doesn't open it. That waterway's line itself touches the cell. |
| `narrowed` | A levee keeps this cell, which waterways take only by their widths. |
| `opened` | A culvert opens a levee in this cell. |
| `no_data` | This cell had no height, and now has a line's. |
| `outside` | This line leaves the grid, and is cut off at its edge. `x` and `y` are its first point outside. |
| `split` | This channel or culvert leaves the grid and comes back, and its parts aren't joined. There's a row for each time, and `x` and `y` are the first point outside after it left. |
| `no_levee` | This culvert shares no cell with a levee that it meets, but is still burned. `x` and `y` are its first point. |

## What to watch for
None of these is refused, so a run can succeed and still not give the grid that you meant.

- **Names alone say where a line ends.** Two pipes in neighboring rows that have the same name become one
  culvert, which can open the whole dike between them. If a dike's name changes partway, even in its case,
  the two parts aren't joined. That leaves a gap unless both have the point where they join.
- **A missing `z` above -9999 is burned as a height.** If your survey writes -999 or 0 for a height that it
  doesn't have, a dike gets a gap there, whatever the grid's `NODATA_value`.
- **A short culvert with no channel can be `opened` and still pass no water.** It lowers only its own
  cells, which may be a pit inside a wide dike, or join the two sides only at a corner. Draw it right
  through the dike, and out on both sides.
- **A second burn doesn't know the first one's levees.** Its channels cut through them, and no conflict is
  listed. So put all the lines in one survey.

These are rarer:
- A grid whose `ncols` and `nrows` are swapped is burned in the wrong cells, since only the total is checked.
- A grid that's overwritten in place during a run is burned as a mix of the old one and the new.
- A survey that's cut short inside its last number is read as it stands, so a crest of 12.5 may become 1.
- A ditto mark (`"`) begins a quoted text, even in a column that's ignored, and can swallow the next rows.
- `--width ""`, as from an unset shell variable, picks a column with no heading, such as row numbers.
- `--decimals` magnifies a float's noise. With 1 decimal, a crest of 8.10000038 is rounded up to 8.2.
- Names go into the list as they are, so a spreadsheet would run one such as `=1+1` as a formula.

A signal waits for an output that's stuck, if that's a terminal or a link of your own to a pipe. A second
Ctrl-C still ends the run.

## The grid and the survey
The **grid** is an Esri ASCII grid. It's streamed in strips of 64 rows, so it needn't fit in memory.
400 million cells (2.7 GB) with 100,000 surveyed points take about 3 seconds and 13 MB, most of that
time in reading and writing. Positions with more decimals than the grid keeps about double the memory.

A cell has **no data** if it's `nan`, or equals `NODATA_value` (-9999 by default) once both are rounded
to single precision. So -9999.900390625 counts for -9999.9, and -3.4028234663852885981e+38 for
-3.4028235e+38. Numbers that are too large for single precision are compared in double. **Other
spellings aren't recognized:** with that last header, a cell of -3.402823e+38, which has lost a digit,
is refused if a line takes it, and a cell of -9999 is taken for ground.

The **survey** is UTF-8 CSV with the columns `kind`, `name`, `x`, `y` and `z`, in the grid's
coordinates and units. Each row is a point, and two or more neighboring rows with the same kind and
name make a line. A `z` of -9999 or lower stands for a missing height, and makes the survey
malformed, whatever the grid's `NODATA_value`.

A line takes every cell that it touches, even at a corner or along an edge. That's why a thin levee has no
diagonal gap, and a thin channel connects by its cells' sides.

| Kind | `z` is its | Each cell that it touches is |
|-|-|-|
| `levee` | crest | raised to the highest crest within the cell |
| `channel` | bed | lowered to the lowest bed within the cell, unless a levee is there |
| `culvert` | floor | lowered to the lowest floor within the cell, even through a levee that it meets |

Ground that's already high or low enough is left alone.

## Culverts
A culvert only opens a levee that it **meets**: seen from above, their lines have to cross or touch
somewhere, ends included, inside the grid or outside. There's no tolerance, so one that's surveyed a
hair short opens nothing. For any other levee, it counts only as a channel does.

If a culvert shares a cell with a levee that it meets and a channel, it also lets that channel through
that levee in the cells right beside it, so even a very short one opens a steep crossing. At a shallow
one, draw it along the whole stretch that the levee and the channel share.

**A cell that's reached like that stays shut if another channel crosses there,** and is listed as
`blocked`. That's a channel whose line touches the cell and meets the levee, anywhere, but touches none
of the culvert's cells beside it. So a ditch at a dike's foot can't carry a sluice's reach to a drain
that has no culvert. The cells that a culvert takes itself are always opened.

**A culvert's floor is no sill.** An opened cell gets the lowest of the ground, the beds and the
floors, so a pipe that's set high above its channel's bed opens the levee down to that bed.

## Widths
`--width COLUMN` names the survey's column of full widths, in the grid's units. Without it, every line
is thin. The example's survey makes the dike and the left stream 20 m wide, and the culvert 2 m:

    tmp/levees example/valley.asc example/survey.csv --width width --out tmp/burned.asc --conflicts tmp/conflicts.csv

    3.4  3.3    3.4  5.57  5.56  5.55  5.54  5.53  4  5.51
    8    3.066  8    5.52  5.51  5.50  5.49  5.48  4  5.46
    8    2.9    8    8     8     5.45  5.44  5.43  4  5.41
    2.8  2.7    8    8     8     8     8     8     4  5.36
    2.6  2.5    2.6  5.37  5.36  8     8     8     8  8
    2.4  2.3    2.4  5.32  5.31  5.30  5.29  8     8  8
    2.2  2.1    2.2  5.27  5.26  5.25  5.24  5.23  4  5.21

The stream is three cells wide, but its small culvert still opens just one column of the dike. The
five cells beside that, where the dike trims the stream's banks, are listed as `narrowed`.

- **One column has the widths.** It's matched in any case, and a blank is 0, which means thin. The exit
  code is 1 if the column is missing or repeated, or a width is negative, isn't a number or is over
  1,000 times the cell size. It's 2 if the column is `kind`, `name`, `x`, `y` or `z`.
- **A width adds cells.** A stretch, between two neighboring points, has the smaller of their widths. It
  **takes** the cells that it touches, and each whose center is at most half its width from it, so its
  ends are round. A stretch that doesn't touch the grid takes nothing, and one that does is widened
  along its whole length.
- **Each added cell gets the nearest height.** In a cell that it doesn't touch, a stretch asks for its
  height at the point nearest the center. If both its ends are in one place, both heights count. As
  ever, the highest crest or the lowest bed wins, and a levee wins over a channel.
- **A culvert has its own width.** Whether it meets a levee goes by their lines alone. It opens that
  levee in every cell that both take, but reaches a cell right beside those only if one waterway's line
  itself touches both cells. So to let a whole river through, give the culvert the river's width.

**Round ends have a limit.** Each one asks for its end's height all around it, so a wide line's slope
can shift by half its width, and a sill in a bed or a dip in a crest that's shorter than the width is
lost. On a 1 m grid, a sill 4 m long vanishes from a river 20 m wide, apart from a few cells that may
be left at the very edges.

The grid is still streamed in strips, and memory grows with the cells that are taken in one.
Time grows with the cells that each stretch takes, so a wide line is slower if its points are very
close. In 100 million cells, a river that's 32,000 cells long takes under a second with 100,000 points
and a width of 20 cells. At a width of 1,000 cells, it takes 7 seconds with 300 points and 40 seconds
with 10,000, in 55 MB. It makes little difference whether the stretches are one line or each has its
own name, except that a culvert, and a levee that it meets, each need memory for all of their own cells.

## Decimals
New heights are in thousandths, unless `--decimals N` asks for fewer decimals. N is 0, 1, 2 or 3, and
the exit code is 2 for anything else. Here's the first example in whole meters:

    tmp/levees example/valley.asc example/survey.csv --decimals 0 --out tmp/burned.asc --conflicts tmp/conflicts.csv

    5.60  3     5.58  5.57  5.56  5.55  5.54  5.53  4  5.51
    8     3     5.53  5.52  5.51  5.50  5.49  5.48  4  5.46
    5.50  2     8     8     5.46  5.45  5.44  5.43  4  5.41
    5.45  2     5.43  8     8     8     8     5.38  4  5.36
    5.40  2     5.38  5.37  5.36  5.35  8     8     8  5.31
    5.35  2     5.33  5.32  5.31  5.30  5.29  5.28  8  8
    5.30  2     5.28  5.27  5.26  5.25  5.24  5.23  4  5.21

- **A crest is rounded up, and a bed or a floor down,** so that a levee is never lower than its survey,
  nor a waterway shallower. That's why the stream's 2.9 became 2. With 2 decimals, a crest of 8.121 is
  written as 8.13, and a bed of 3.066 as 3.06.
- **A height that would read as no data moves on,** by one in its last decimal, until it doesn't. With 0
  decimals and a `NODATA_value` of 0, a crest of -0.3 is written as 1. With 3 decimals and 65535, a crest
  of 65535 is written as 65535.002.
- **Only new heights are rounded,** and the same cells get one as without the option. With 1 decimal,
  a crest of 7.96 raises ground of 7.955 to 8, and leaves ground of 7.97 as it's written.
- **The same conflicts are listed.** `height` is as it's written in the grid, and `x` and `y` keep all
  their decimals.

## When a run fails or is stopped
A run that fails, or is stopped by Ctrl-C, SIGTERM or SIGHUP, replaces neither output file, or both.
Only a kill, a power loss or a failure while the finished files are put in place can part them. Those
signals also remove the unfinished files, however busy the run is. A second Ctrl-C doesn't wait for that,
and counts as a kill. A pipe or an open descriptor, such as standard output, is written as the run goes,
even if there's a file behind it.

## What's proved, and what's tested
The proofs begin after the header and the survey have been read, and end with the text that's handed
over to be written. So they're about the lines as the grid keeps them, with positions rounded to 8
decimals for 10 m cells, or 6 for 1 km cells. They don't promise that a run finishes: overflow and
indexes that aren't proved safe are checked as it goes, and would stop it.

These are proved, for any grid, any survey and any `--decimals`:
- **Each cell gets the height that the rules above ask for,** at any width and whatever the size of the
  strips. Cells that no line takes keep their bytes.
- **No water slips through a levee, even diagonally.** Each cell that a levee takes ends at or above the
  crest, unless a culvert that meets that levee opens it, from that cell or from one right beside it.
  A channel's width alone never opens a cell.
- **No channel crosses by another's culvert.** One that meets a levee is `blocked` wherever its line
  touches that levee's cells, unless it touches one that the levee shares with a culvert that meets it.
  But an open cell is open to every channel in it, even one that doesn't meet the levee.
- **A channel's or a culvert's cells connect by their sides, or it's reported as `split`.** Each of them
  ends at or below the bed, unless it's `blocked` or `narrowed`.
- **Just the right cells are reported as `blocked`, `narrowed` and `opened`.**
- **With N decimals, no new height has more.** No crest is lowered and no bed is raised by that, and the
  same cells get a new height.
- **A grid is accepted only if it has as many cells in all as its header says.**
- **No output is written until the outputs have been compared with the inputs.**

The rest is only tested:
- The proofs don't cover reading the header, the survey and the options, which includes placing points
  and rounding `z` and widths, or that the options are passed on. They take on trust how a single height
  is read and written, and what counts as no data.
- Whether two lines meet is only tested if either has a position with more decimals than the grid keeps.
- Writing the list of conflicts is only tested. That includes its order, the names in its rows, its
  `no_data`, `outside` and `no_levee` rows, and how many `split` rows a line has.
- Tests check that the order of the lines doesn't change the heights, that no number is cut in two as
  the grid is read, and that the header and all that was burned are written.
- Tests check that outputs are rightly compared with inputs, and what a failure, a signal, a kill or a
  power loss leaves behind. They also time a wide line whose stretches each have their own name.

Generated grids and surveys are compared with a plain model, in every byte of both outputs. Others are
flooded, to see that levees hold and channels run.

The claims state the rules in src/site.stet, and `Burner.feed` is proved to follow them. What those rules
guarantee is in the three src/*_promises.stet files. To run all the proofs and tests:

    stet prove --thorough
    stet test --thorough --scripts
