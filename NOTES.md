# Notes

## Open questions
- **What is a wrong turn?** SPEC.md orders chains by "the wrong turns each chain allows", and doesn't
  define one. Here it's any choice that fits but leads to no folding, as a careful folder would meet
  them, and a chain's difficulty is its wrong turns for each folding. Nobody has compared that with
  what children find hard.
- **How small is a small step?** Here a puzzle should be at most twice as hard as the one before,
  unless the guide asks for another size.

## Rules that must always hold
1. The folding that's drawn fills my solid exactly: one cube in every place, and none outside it.
2. Every cube is straight or bent in the drawing just as the drilling and threading lists say.
3. A folding counts once, however it's rotated, mirrored or taken end for end, and none is missed.
4. No puzzle in a series is easier than the one before it, and I'm told of any step that isn't small.
5. I'm never told that a solid can't be filled when it can, and no solid is dropped in silence.
6. Every sheet says that clearance while folding hasn't been checked and should be tried by hand.
