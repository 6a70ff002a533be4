import ./samples { spelled }

test "a run ends at each elbow" {
  expect spelled("").runs() == [1]
  expect spelled("SS").runs() == [3]
  expect spelled("SEEESSE").runs() == [2, 1, 1, 3, 1]
}

test "from the other end, the runs come in the opposite order" (chain: Chain) {
  expect chain.reversed().runs() == chain.runs().reversed()
}

test "some chains are the same both ways" {
  expect spelled("SEES").is_same_both_ways() and spelled("").is_same_both_ways()
  expect not spelled("SEE").is_same_both_ways()
}
