import ./samples { block, places, spelled }

fn chain_along(solid: Solid, digits: Str) -> Chain? { Folding.along(solid, places(digits))?.chain }

test "a path's joints are read off in order, along any axis" {
  expect chain_along(block(1, 1, 2), "001 000") == spelled("")
  expect chain_along(block(1, 2, 3), "000 001 002 012 011 010") == spelled("SEES")
  expect chain_along(block(1, 3, 2), "000 001 011 021 020 010") == spelled("ESEE")
  expect chain_along(block(3, 1, 2), "100 000 001 101 201 200") == spelled("EESE")
}

test "a path that doesn't fill the solid is refused" {
  square = block(1, 2, 2)
  expect chain_along(square, "000 001 011") is none          // too short
  expect chain_along(square, "000 001 011 010 000") is none  // too long
  expect chain_along(square, "000 001 011 001") is none      // doubles back
  expect chain_along(square, "000 001 011 111") is none      // sticks out
  expect chain_along(square, "000 001 010 011") is none      // crosses a diagonal
}
