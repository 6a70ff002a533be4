# Reviews

## 2027-01-08, at db92f1b
Two bugs, neither of which gives a wrong sheet. No wrong folding, count or order, and no panic.

### What was tried
- 10,901 random files, with solids of 2 to 64 cubes, own chains and mixed options. Their 28,565 sheets
  were read back and compared with a separately written rater: the lists, drawings, wrong turns,
  foldings and earliest folding. So were 10,198 notes that a chain doesn't fold. Each series was
  checked for order, length, big steps, `--easiest`, `--hardest`, drilling totals and exit code.
- 27 large solids (rods, blocks, hollow ones, narrow necks), 5,000 own chains in one file, chains of
  all elbows with an effort of a billion, a million tries, and one core against four.
- Odd text and line ends, the same content twice, the edges of the options, a link, a pipe, the
  program's own output as its input, and a full or closed output.

### Bugs
**1. Raising `--effort`, as advised, takes minutes on a solid that can be settled in seconds.**

    solid Dumbbell
    ###  ###  ###
    ###  ###  ###
    ###  ###  ###
    .#.  ...  ...
    .#.  ...  ...
    ###  ###  ###
    ###  ###  ###
    ###  ###  ###

| `--effort` | Time on four cores | Reason for leaving it out |
|-|-|-|
| the default | 13 s | `no chain was found, but one may exist: try a larger --effort` |
| 10000000 | **165 s** | the same |
| 100000000 | 1.5 s | `no chain can fill it, since every path through it gets stuck` |

The second run should take seconds, since the third searches the whole solid in 1.5 s. A guide who
takes the advice waits a hundred times as long, with no output, and then gets the same advice.

**2. A solid's reason omits `--hardest`, though that barred its only rated chain.** This is minor.
Draw a 4 by 4 by 4 `Big cube`, and list a chain `Red`: `end`, then `straight straight elbow elbow`
15 times, then `straight straight end`. With `--hardest 20 --tries 5`, it prints:

    cubechains: Big cube is left out: every chain that was found took too long to rate: try a larger --effort
    cubechains: Red folds into Big cube, but its difficulty of 85 is above --hardest.

The first line should name `--hardest`, as it does with `--tries 0` or 1000. NOTES.md says that if
all of a solid's rated chains are too easy or too hard, its reason names the limits "that barred a
chain in it, mine or new".

### For the owner to decide
- **Should spaces between cubes be refused?** A brick drawn as two rows of `# # #   # # #` is read as
  six layers, each one cube wide. The sheets are for a flat 2 by 6 plate, with no warning.
- **Should one chain on two sheets be pointed out?** On the first shelf with `-n 12 --hardest 60`,
  puzzles 4 (Steps) and 5 (Brick) are the same chain. Nothing says so, and the drilling list for the
  whole series counts it twice.
- **Should the overview say when easy chains are passed over?** NOTES.md allows "a few", to avoid a big
  step. A 3 by 3 by 2 slab with `--step 25` starts at 15, but with `-n 12` too it starts at 44, above
  ten easier puzzles (2 to 31), even with `--hardest 100`. So asking for more puzzles can lose the
  easy end of a shelf, and neither the sheets nor README.md say so.
- **Should a solid that's too hard get the advice to raise `--tries`?** With `--hardest 5000`, a 4 by 4
  by 4 cube is left out, since `every chain that was rated is harder than --hardest`. That's true,
  but `--tries 10000` finds five that aren't, the easiest at 213.
- **Should that be exit code 1?** This is NOTES.md's open question. The first shelf with
  `--hardest 30` gives all eight puzzles, leaves out Armchair and exits with 1.

The gaps that the owner has already accepted are as README.md says: stacked layers, drawings of over
16 columns, chains that are the same both ways, and a big step that `--easiest` causes.
