# levees

Burns surveyed levees, channels and culverts into a flood model's height grid. A line takes every
cell that it touches, even at a corner, so a thin levee has no diagonal gap and a thin channel
connects by its cells' sides. Every other cell is copied byte for byte.

    stet build -o tmp/levees
    tmp/levees example/valley.asc example/survey.csv --out tmp/burned.asc --conflicts tmp/conflicts.csv

In that example, a dike with a crest of 8 m crosses two streams, and only the left one has a culvert.
The new heights (lined up here) and the conflicts are:

    5.60  3.3    5.58  5.57  5.56  5.55  5.54  5.53  4  5.51
    8     3.066  5.53  5.52  5.51  5.50  5.49  5.48  4  5.46
    5.50  2.9    8     8     5.46  5.45  5.44  5.43  4  5.41
    5.45  2.7    5.43  8     8     8     8     5.38  4  5.36
    5.40  2.5    5.38  5.37  5.36  5.35  8     8     8  5.31
    5.35  2.3    5.33  5.32  5.31  5.30  5.29  5.28  8  8
    5.30  2.1    5.28  5.27  5.26  5.25  5.24  5.23  4  5.21

    conflict,row,column,x,y,height,levees,channels,culverts
    opened,2,2,512015,5803055,3.066,North dike,Mill brook,Mill sluice
    opened,3,2,512015,5803045,2.9,North dike,Mill brook,Mill sluice
    blocked,5,9,512085,5803025,8,North dike,Field drain,
    blocked,6,9,512085,5803015,8,North dike,Field drain,

The grid and `--out` may be `-`, for a pipe. The exit code is 0 on success, even with conflicts, 1 if
the grid or the survey is malformed, and 2 for a wrong command line or a file that can't be read or
written.

## Input
The **grid** is an Esri ASCII grid. It's streamed in strips of 64 rows, so it needn't fit in memory.
400 million cells (2.7 GB) with 100,000 surveyed points take about 3 seconds and 13 MB, most of that
time in reading and writing.

The **survey** is UTF-8 CSV with the columns `kind`, `name`, `x`, `y` and `z`, in the grid's
coordinates and units. Each row is a point, and two or more neighboring rows with the same kind and
name make a line.

| Kind | `z` is its | Each cell that it touches is |
|-|-|-|
| `levee` | crest | raised to the highest crest within the cell |
| `channel` | bed | lowered to the lowest bed within the cell, unless a levee is there |
| `culvert` | floor | lowered to the lowest floor within the cell, even through a levee |

Ground that's already high or low enough is left alone. A culvert also lets a channel through the
same levee in the cells right beside its own, so even a very short one opens a steep crossing. At a
shallow one, draw it along the whole stretch that the levee and the channel share.

## Conflicts
Rows and columns count from 1 at the top left. `x` and `y` are the cell's center, `height` is its final
height, and the last three columns name the lines that touch it.

| Conflict | Meaning |
|-|-|
| `blocked` | A levee blocks a channel in this cell. |
| `opened` | A culvert opens a levee in this cell. |
| `no_data` | This cell had no height, and now has a line's. |
| `outside` | This line leaves the grid, and is cut off at its edge. `x` and `y` are its first point outside. |
| `no_levee` | This culvert meets no levee in the grid, but is still burned. `x` and `y` are its first point. |

## What's proved, and what's tested
Proved, for every call that returns:
- **The walk leaves no gap.** For any point of a segment, it finds each cell of the strip that has
  the point inside, on an edge or at a corner, with a range of heights that includes the point's.
  The integer steps lose nothing, however long the segment is.
- **Each cell follows the rules,** given the lines that were found in it and which of its levees have
  a culvert. If any levee there has none, the cell ends at or above every crest. A waterway that isn't
  blocked ends at or below its bed. A levee never lowers the ground, and a waterway never raises it.
- **A cell is classed as `blocked` or `opened`** exactly when a levee and a waterway both were found
  in it.

The rest is only tested:
- That the walk takes no extra cells, which cells a culvert opens, and that the strips and the order
  of the lines make no difference to the heights. Generated surveys are compared with a plain model,
  and flooded to see that levees hold and channels run.
- Reading and writing the files, including the list of conflicts, and that untouched cells keep their
  bytes.
- That each output file is the old one or the whole new one, after a kill, a power loss or a failing
  disk.

Overflow and indexes that aren't proved safe are checked at run time.
