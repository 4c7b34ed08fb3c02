# Notes

## Open questions
SPEC.md leaves these open. Each has the answer that the program gives today.

- **Which file formats?** The grid is an Esri ASCII grid, which most flood models read. The lines
  and the conflicts are CSV.
- **How much of a levee does a culvert open?** The cells that it touches, and the cells right beside
  those (by a side or a corner) where a channel meets the same levee. So a culvert that's shorter
  than a cell still opens a steep crossing, but one can't breach the whole length of a levee that
  has a ditch at its foot. At a shallow crossing, it has to be drawn along the shared stretch.
- **Does a culvert open a levee where there's no channel?** Yes, since a pipe carries water anyway.
- **What if a line crosses a cell with no data?** The cell gets the line's height, since a hole would
  break the barrier or the waterway. It's listed as a conflict.

## Rules that must always hold
1. A levee never leaks, even diagonally: every cell that it touches ends at or above its crest,
   unless a culvert opens it there.
2. A channel's cells connect by their sides, and each ends at or below its bed, unless a levee blocks
   it.
3. The levee wins at a crossing unless a culvert is declared there, whatever order the lines are in.
4. Every cell where a levee blocks a channel, or a culvert opens a levee, is in the list of conflicts.
5. Untouched cells keep their exact heights.
6. The result doesn't depend on where the strips begin and end.
7. Damaged input is refused, and a run that fails never leaves half a file or overwrites an input.
