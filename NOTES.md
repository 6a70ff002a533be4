# Notes

## Rules that must always hold
1. The folding that's drawn fills my solid exactly, with one cube in every place and none outside it.
   Every cube is straight or bent in the drawing just as the drilling and threading lists say.
2. A folding counts once, however it's rotated, mirrored or taken end for end, and none is missed.
3. No puzzle in a series is easier than the one before it, and I'm told of any step that isn't small.
4. No puzzle in my series is harder than `--hardest`.
5. Of the difficulties that were found and allowed, at most three are easier than my first puzzle,
   and a series that's short has them all.
6. I'm never told that a solid can't be filled, or that my chain doesn't fold into one, when it can.
   A search that runs out of effort only says that it may.
7. No solid is dropped in silence. Each chain that I list gets just one sheet or one note for every
   solid of its size, or else the note that there's none.
8. Every sheet says that clearance while folding hasn't been checked and should be tried by hand.
9. If my file is accepted, each solid's rows are on consecutive lines and line up, and its sheets
   have a cube just where I drew a `#`.
10. A file is refused for a repeated shape just when two of its solids are the same but for moving,
    rotating or mirroring. That's so whether or not a chain can fill them, and empty rows, columns
    and layers around a solid are no part of its shape.

## Other rules
Reading the file
- White space is compared character for character. That at the end of a row doesn't count, and nor
  does that before the first layer in telling whether narrow layers are evenly spaced.
- A solid's layers all have the same width.
- A chain's cubes run up to the next `solid` or `chain` line. A chain may have a solid's name.
- A blank line or a comment between rows is refused at the row after it, and unevenly spaced narrow
  layers at the solid's first row. A repeated shape is refused at its `solid` line, with the earlier
  solid's name. In a chain, a wrong word or number is refused at its own line, as is a number with no
  cube after it, and any other mistake at the `chain` line.

Searching and rating
- Counting stops after a turn that splits the empty space, or leaves a dead end that the last cube
  can't fill: a second one, or one of the wrong chessboard color. That turn is one wrong turn, and
  so is a start on the wrong color. Stronger pruning would therefore change every difficulty.
- My chain is only said not to fold once it's been rated in full, from both ends, within `--effort`.
- The long search of a solid that looks unfillable only decides the reason that's given. A chain
  that it finds isn't used.

Picking the series
- A solid comes into the series with its easiest puzzle. Only such a first puzzle, or one of mine,
  can be just as hard as the one before it. Mine win ties, and go by chain and then solid, in file
  order.
- A chain of mine that's harder than `--hardest` doesn't count as one of my puzzles.
- A series passes over fewer than `-n` new chains at the easy end.
- It climbs as far as small steps allow, and takes smaller ones if that would run out of chains.
  Those all keep to one limit, in whole percent, so it may stop short of the hardest new chain. Its
  last steps are longer, but still small, if that limit would add puzzles.
- Steps are rounded up to a whole percent, and a difficulty of 0 counts as 1 in working one out.

Notes and sheets
- The overview says so if there are fewer puzzles than were asked for, even with `--tries 0`. Neither
  that nor a big step changes the exit code.
- If all of a solid's rated chains are too easy or too hard, its reason names `--easiest`, `--hardest`
  or both: just those that barred a chain in it, mine or new. But where none of its new chains was
  rated, the reason needn't name `--hardest`, since my chain's own note does.
- A solid with a puzzle of mine has its note on chains found, even if that's 0. It counts a chain of
  mine only if the search found it too.
- With `--tries 0` there are no notes on chains found, and the reason for leaving a solid out is
  always `none of your chains gave a puzzle in it`, even if no chain at all could fill it. If one of
  mine folds into it but is too hard, that goes on `that --hardest allows`.
- The notes on my chains come last, by chain and then solid. Those of a chain with no puzzle go to
  standard error too, after the solids that are left out.
- A sheet draws one folding, even if the chain has more. For my chain, cube 1 is the one that I wrote
  first, and lies as early as it can by layer, then row, then column. Cube 2 breaks a tie, and so on.
