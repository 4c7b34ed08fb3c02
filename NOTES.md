# Notes

## Rules that must always hold
1. **A levee never leaks, even diagonally.** Every cell that it takes ends at or above the crest asked
   of it, whatever order the lines are in, unless a culvert that meets that levee opens it there.
   - No culvert opens a levee that it doesn't meet, however close it lies and however large the cells are.
   - A channel's width alone never opens a cell.
   - If a channel meets a levee, and its line touches no culvert's cell in it, it's `blocked` in every
     cell of that levee that it touches.
2. **A channel's cells connect by their sides** for as long as it stays in the grid, and each ends at or
   below its bed, unless a levee blocks or narrows it. If they don't all connect, a `blocked`, `narrowed`
   or `split` row names it. If the cells that its line touches don't, a `blocked` or a `split` row does.
3. **Every cell where a levee blocks or narrows a channel, or a culvert opens a levee, is in the list of
   conflicts.**
4. **Cells that no line takes keep their exact heights.** A wide line takes every cell that it would if
   thin, and no other whose center is more than half its width away.
5. **The result doesn't depend on where the strips begin and end.**
6. **With `--decimals N`, no new height has more than N decimals.** The option changes neither which cells
   get a new height, nor which conflicts are listed.
7. **No run overwrites an input, or leaves half a file when it fails.** A grid with cells missing or left
   over is refused. A run that one signal stops leaves both old files or both new ones, and no unfinished
   file.

## Other rules
- Whether the ground is left alone goes by the crest or the bed in thousandths, whatever the decimals.
- A new height would read as no data if it equals `NODATA_value` in single precision, or is the nearest
  thousandth to it. It then moves up for a levee, and down for a waterway.
- A number is rounded to single precision straight from its digits, and not by way of double.
- A culvert reaches the cells beside its own by a side or a corner. A thin one that's drawn in the cell
  beside its channel opens only its own cells, and the channel's are listed as `blocked`. A shut cell
  blocks every channel in it, even one with a culvert.
- A width is checked before it's rounded, so one that's below 0 or over 1,000 cells by any amount is
  refused. That limit goes by the rounded cell size.
- The name after `--width` is matched in any alphabet, and without the spaces around it.
- A stretch's two ends are in one place, and it touches the grid, by their rounded positions.
- For `split`, the grid's edge counts as inside, and so does a crossing between two points that are
  outside.
- The cell size is rounded to nine digits, and positions to the same place. So with a longer one, as
  in degrees, a line may be misplaced by up to 5 billionths of the grid's width or height. Anything
  more than a billion cells from the map's zero may be refused, as is a grid of more than a billion
  rows or columns. Whether two lines meet goes by the positions as written, with no rounding.
- Cells that no line takes are counted but not parsed, so one that isn't a number is passed on. A
  taken one is refused, and so is a first cell such as `NA`, which looks like a key of the header.
  The heights may be wrapped over lines in any way.
- The header's keys may come in any order and case, within the first 64 KB. Cells have to be square.
- The survey's columns may come in any order and case, and others are ignored. A column that's needed
  can't be repeated. A line whose rows are split by another's is refused, as is a line with one point.
- Conflicts are listed in this order: each line's `outside` and then its `split` rows, in the order of
  its points, then the cells' in reading order, then `no_levee`.
- Both files are complete and on the disk before either is put in place. The list goes first, so a kill,
  a power loss or a failure just then leaves the new list beside the old grid. A signal that comes just
  then lets both be replaced, and still ends the run.
- If the two outputs are new, and are one file only through a link or a disk that ignores case, the
  run is refused after the list is saved, so the grid doesn't replace it.
- A run that's stopped ends by its signal, once a disk that's busy has answered. A kill or a power loss
  can leave a hidden `.saving~` file beside an output.
- A standard stream counts as the file or pipe behind it, so a run is refused if `-` makes an
  output the same as an input or as the other output. The outputs may share only a device, such as a
  terminal or /dev/null.
