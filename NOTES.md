# Notes

## Open questions
- Should a lone carriage return be refused on a `solid` line or in a comment too? It doesn't end the
  line, so a row after it becomes part of the name or the comment, and the sheets are for a smaller
  solid. Only one between a row's layers is refused today.

## Rules that must always hold
1. The folding that's drawn fills my solid exactly: one cube in every place, and none outside it.
2. Every cube is straight or bent in the drawing just as the drilling and threading lists say.
3. A folding counts once, however it's rotated, mirrored or taken end for end, and none is missed.
4. No puzzle in a series is easier than the one before it, and I'm told of any step that isn't small.
5. I'm never told that a solid can't be filled when it can, and no solid is dropped in silence.
6. Every sheet says that clearance while folding hasn't been checked and should be tried by hand.
7. If my file is accepted, each solid's rows are on consecutive lines and line up, and its sheets
   have a cube just where I drew a `#`.
8. A file is refused for a repeated shape just when two of its solids are the same but for moving,
   rotating or mirroring.
9. Each chain that I list gets just one sheet or one note for every solid of its size, or else the
   note that there's none.
10. I'm never told that my chain doesn't fold into a solid when it does.
11. No puzzle in my series is harder than `--hardest`.
12. A series that's short has every difficulty that was found and allowed.
13. At most three difficulties that were found and allowed are easier than my first puzzle.

## Other rules
- Counting stops after a turn that splits the empty space, or leaves a dead end that the last cube
  can't fill: a second one, or one of the wrong chessboard color. That turn is one wrong turn, and
  so is a start on the wrong color. Stronger pruning would therefore change every difficulty.
- A solid comes into the series with its easiest puzzle, mine or new, and mine wins a tie. Only such
  a first puzzle, or one of mine, can be just as hard as the one before it.
- All my puzzles are in the series, and count toward `-n`. Among equal difficulties they come first,
  by chain and then solid, in file order. None of my chains, either way round, is offered as new.
- Where my chain is harder than `--hardest`, it doesn't count as one of my puzzles. Its note for that
  solid is like `Red folds into Steps, but its difficulty of 74 is above --hardest.`
- The series starts with the easiest chain, but may pass over some new ones to avoid a big step:
  fewer than `-n` of them, and only as rules 12 and 13 allow.
- It climbs as far as small steps allow, and takes smaller ones if that would run out of chains.
  Those all keep to one limit, in whole percent, so it may stop short of the hardest new chain. Its
  last steps are longer, but still small, if that limit would add puzzles.
- A step is only big when no rated chain that `--easiest` allows lies in between, and the overview
  then says so. It also says so if there are fewer puzzles than were asked for, even with
  `--tries 0`. Neither changes the exit code. `--easiest` doesn't give way between two of my puzzles.
- Steps are rounded up to a whole percent, and a difficulty of 0 counts as 1 in working one out.
- A solid with no usable chain is named, with the reason, on standard error and in the overview, and
  the others go ahead. If no solid is left, there are no sheets.
- If all of a solid's rated chains are too easy or too hard, its reason names `--easiest`, `--hardest`
  or both: just those that barred a chain in it, mine or new. But where none of its new chains was
  rated, the reason needn't name `--hardest`, since my chain's own note does.
- A solid with a puzzle of mine is never left out. It has its note on chains found, even if that's 0,
  which counts a chain of mine only if the search found it too.
- With `--tries 0` there are no notes on chains found, and the reason for leaving a solid out is
  always `none of your chains gave a puzzle in it`, even if no chain at all could fill it. If one of
  mine folds into it but is too hard, that goes on `that --hardest allows`.
- My chain is only said not to fold once it's been rated in full, from both ends, within `--effort`.
- The notes on my chains come last, by chain and then solid. Those of a chain with no puzzle go to
  standard error too, after the solids that are left out.
- A search that runs out of effort says that a chain may exist, and never that there's none.
- The long search of a solid that looks unfillable may go beyond `--effort`, but never beyond `--tries`
  times that. It only decides the reason that's given: a chain that it finds isn't used.
- Solids need different names. A solid's layers all have the same width.
- A blank line or a comment between a solid's rows is refused, at the row after it, since the layers
  may have been drawn one below another.
- A row is refused unless it has the same white space as its solid's first row, character for
  character, before the first layer and between layers. White space at its end doesn't matter.
- Unevenly spaced layers of one character are refused at the solid's first row. Their white space is
  compared character for character, and that before the first layer or after the last doesn't count.
- A repeated shape is refused at its `solid` line, with the earlier solid's name, whether or not a
  chain can fill it. Empty rows, columns and layers around a solid are no part of its shape.
- A chain's cubes run up to the next `solid` or `chain` line. A wrong word or number is refused at
  its own line, as is a number with no cube after it. Any other mistake in a chain is refused at its
  `chain` line. A chain may have a solid's name.
- A sheet draws one folding, even if the chain has more. For my chain, cube 1 is the one that I wrote
  first, and lies as early as it can by layer, then row, then column. Cube 2 breaks a tie, and so on.
