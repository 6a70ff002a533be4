# Reviews

## 2027-01-08, at db92f1b
Two bugs, neither of which gives a wrong sheet. No wrong folding, count or order, and no panic.

### What was tried
- 10,901 random files, with solids of 2 to 64 cubes, own chains and mixed options. Their 28,565 sheets
  were read back and compared with a separately written rater: the lists, drawings, wrong turns,
  foldings and earliest folding. So were 10,198 notes that a chain doesn't fold. Each series was
  checked for order, length, big steps, `--easiest`, `--hardest`, drilling totals and exit code.
- 27 large solids (rods, blocks, hollow ones, narrow necks), 5,000 own chains in one file, chains of
  all elbows with an effort of a billion, a million tries, and one core against four.
- Odd text and line ends, the same content twice, the edges of the options, a link, a pipe, the
  program's own output as its input, and a full or closed output.

### Bugs
**1. Raising `--effort`, as advised, takes minutes on a solid that can be settled in seconds.**

    solid Dumbbell
    ###  ###  ###
    ###  ###  ###
    ###  ###  ###
    .#.  ...  ...
    .#.  ...  ...
    ###  ###  ###
    ###  ###  ###
    ###  ###  ###

| `--effort` | Time on four cores | Reason for leaving it out |
|-|-|-|
| the default | 13 s | `no chain was found, but one may exist: try a larger --effort` |
| 10000000 | **165 s** | the same |
| 100000000 | 1.5 s | `no chain can fill it, since every path through it gets stuck` |

The second run should take seconds, since the third searches the whole solid in 1.5 s. A guide who
takes the advice waits a hundred times as long, with no output, and then gets the same advice.

**2. A solid's reason omits `--hardest`, though that barred its only rated chain.** This is minor.
Draw a 4 by 4 by 4 `Big cube`, and list a chain `Red`: `end`, then `straight straight elbow elbow`
15 times, then `straight straight end`. With `--hardest 20 --tries 5`, it prints:

    cubechains: Big cube is left out: every chain that was found took too long to rate: try a larger --effort
    cubechains: Red folds into Big cube, but its difficulty of 85 is above --hardest.

The first line should name `--hardest`, as it does with `--tries 0` or 1000. NOTES.md says that if
all of a solid's rated chains are too easy or too hard, its reason names the limits "that barred a
chain in it, mine or new".

### For the owner to decide
- **Should spaces between cubes be refused?** A brick drawn as two rows of `# # #   # # #` is read as
  six layers, each one cube wide. The sheets are for a flat 2 by 6 plate, with no warning.
- **Should one chain on two sheets be pointed out?** On the first shelf with `-n 12 --hardest 60`,
  puzzles 4 (Steps) and 5 (Brick) are the same chain. Nothing says so, and the drilling list for the
  whole series counts it twice.
- **Should the overview say when easy chains are passed over?** NOTES.md allows "a few", to avoid a big
  step. A 3 by 3 by 2 slab with `--step 25` starts at 15, but with `-n 12` too it starts at 44, above
  ten easier puzzles (2 to 31), even with `--hardest 100`. So asking for more puzzles can lose the
  easy end of a shelf, and neither the sheets nor README.md say so.
- **Should a solid that's too hard get the advice to raise `--tries`?** With `--hardest 5000`, a 4 by 4
  by 4 cube is left out, since `every chain that was rated is harder than --hardest`. That's true,
  but `--tries 10000` finds five that aren't, the easiest at 213.
- **Should that be exit code 1?** This is NOTES.md's open question. The first shelf with
  `--hardest 30` gives all eight puzzles, leaves out Armchair and exits with 1.

The gaps that the owner has already accepted are as README.md says: stacked layers, drawings of over
16 columns, chains that are the same both ways, and a big step that `--easiest` causes.

## 2027-01-08, a second review, at 15b9560
One new bug, in how a short series is picked. No wrong sheet or count, and no panic. The code is the
same as at the review above, so its bugs and questions stand.

### What was tried
- 10,821 series, each against all the difficulties on offer in its solids: is it short or long
  without need, and what does passing over easy chains gain? That found the bug. Also `-n` and
  `--step` from small values up to 2^56, on up to 3,245 difficulties, which took at most 3.4 s.
- 4,538 chains in irregular solids against a separately written rater, 559 of them beyond the default
  `--effort`, up to 50 million partial paths. Each was listed again as an own chain, either way round,
  in its solid moved, rotated or mirrored. It got the same rating at just the effort that it needs,
  and "wasn't rated" at one less. So too 3,360 chains with one joint mistyped got the right answer,
  and chains of all elbows with up to 3.4 million foldings.
- 3,848 irregular solids of 45 to 64 cubes, with `--tries 100`. The slowest took 1.4 s.
- 500 runs without `--hardest`, against the program from before that ticket: the same output. The
  five large solids take as long as they did. The first shelf's sheets are the same under valgrind,
  which has no AVX-512.
- Control characters and wide letters in names, lone carriage returns, and odd forms of options.

### Bugs
**1. A short series leaves out its easiest puzzle, and says that no more were found.**

    solid Brick
    ###  ###
    ###  ###

    solid Block
    ####  ####
    ####  ####
    ####  ####

With `-n 5 --hardest 15`, it prints four puzzles, of difficulty 6 (Brick), 6 (Block), 9 and 15, and:

    - The series has only 4 puzzles of the 5 asked for, since no more difficulties
      were found that --easiest and --hardest allow.

That's false. Brick has a chain of difficulty 1, which both limits allow, and which
`-n 1 --hardest 5` prints. The series should be 1, 6, 6, 9, 15, with a note on the big step. The ticket
promises "as many puzzles as I asked for, where there are enough", and NOTES.md lets Block's first
puzzle be as hard as the one before it. At the least, a series with that note should have every
difficulty that was found and allowed.

It also happens with the default `-n`, and without `--hardest` (`-n 1000` gives 733, from 6 up). Other
plain pairs do it too: a 4 by 4 tray and a 3 by 3 by 3 cube, with `--hardest 15`, lose difficulty 3.

### For the owner to decide
- **Should a solid that's "too easy" get the advice to raise `--effort`?** With `--easiest 1000000`, a
  4 by 4 by 4 cube is left out, since `every chain that was rated is easier than --easiest`. Nothing
  says that only 89 of its 972 chains were rated, or that no difficulty can be above `--effort`. Ten
  times the effort gives all eight puzzles, in 8 s.
- **Should a chain with too long a line of cubes be ruled out at once?** Take `end`, 29 `elbow`,
  3 `straight`, 30 `elbow` and `end`. Five of its cubes are in a line, so it can't fit a 4 by 4 by 4
  cube. But the note is `may fold into it: try a larger --effort`, even at an effort of ten billion.
  A hundred billion gives `doesn't fold`, after 201 s with `--tries 0`. NOTES.md asks for the full
  rating. Of 32 chains from sheets for longer solids, 31 were ruled out at the default effort.
- **Should a `#` in a solid's name be refused?** If the first row is typed on the heading's line, as
  `solid Brick ### ###` above `### ###`, the sheets are for a solid of 6 cubes, not 12. The only signs
  are the odd name and the count.
- **How many is "a few" easy chains to pass over?** This adds to the question above. A 4 by 4 by 4
  cube with `-n 30 --step 10` passes over 28 difficulties and starts at 178,345, though its easiest is
  5,588. The series still has a big step.
