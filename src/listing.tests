import random
import ./samples { spelled }
import ./solid_file { parse }

// The chains begin on line 3.
fn chains_in(text: Str) -> List<OwnChain> { parse("solid Rod\n###\n{text}").chains }

test "chains can come before, between and after the solids" {
  file = parse(
    "chain Old  red \nend end\nsolid A\n##\n chain A\nend elbow end\nsolid B\n###\nchain C\nend straight end"
  )
  expect file.solids == parse("solid A\n##\nsolid B\n###").solids
  expect file.chains.map(own => own.name) == ["Old  red", "A", "C"]
  expect file.chains.map(own => own.chain) == [spelled(""), spelled("E"), spelled("S")]
}

test "spacing, line breaks, comments and numbers don't change a chain" (chain: Chain, seed: u64) {
  gaps = [" ", " \t ", "\n", "\r\n\r\n", "\n // 7 elbow\n"]
  var rng = random.new(seed), text = "chain Red\n"
  for at, cube in drilling.drillings(chain) {
    if rng.chance(0.5) { text.add("{at + 1}{gaps[rng.below(gaps.size)]}") }
    text.add("{cube.name}{gaps[rng.below(gaps.size)]}")
  }

  expect chains_in(text) == [OwnChain { name: "Red", chain }]
}

test "a wrong word or number is refused at its own line" {
  word = each("Elbow", "###", "2.", "+2", "2elbow", "// note", "solid", "99999999999999999999")
  expect chains_in("chain Red\n\nend {word}\nend") fails Mistake {
    line_number: 5,
    problem: :unknown_word,
  }

  cubes = each("0 elbow\nend", "1 elbow\nend", "3\nelbow end", "2 3 elbow end", "end 3\n\n")
  expect chains_in("chain Red\nend\n{cubes}") fails Mistake {
    line_number: 5,
    problem: :wrong_number,
  }
}

test "a chain has an end first, last and nowhere else" {
  cubes = each("end elbow", "elbow end", "elbow elbow", "end end end", "end\nend\nelbow\nend")
  next = each("", "\nsolid Pair\n##", "\nchain Blue\nend end")
  expect chains_in("chain Red\n{cubes}{next}") fails Mistake {
    line_number: 3,
    problem: :misplaced_ends,
  }
}

test "a chain has from 2 to 64 cubes" {
  expect chains_in("chain Red\nend {"elbow ".repeat(62)} 64 end")[0].chain.cube_count() == 64
  cubes = each("", "end", "end {"elbow\n".repeat(63)} 65 end")
  expect chains_in("chain Red\n{cubes}") fails Mistake {
    line_number: 3,
    problem: :wrong_chain_length,
  }
}

test "a chain needs a name of its own, and a file needs a solid" {
  expect chains_in("chain \nend end") fails Mistake { line_number: 3, problem: :no_chain_name }
  expect chains_in("chain A\nend end\nchain A\nend elbow end") fails Mistake {
    line_number: 5,
    problem: :repeated_chain_name,
  }

  expect parse("chain A\nend end") fails Mistake { line_number: 1, problem: :no_solids }
}

type FewJoints = List<Joint> where it.size <= 3

test "a chain is refused just when it's an earlier one, either way round" (
  a: FewJoints,
  b: FewJoints,
) {
  inner = [a, b].map(joints => joints.map(joint => joint.name).join(" "))
  text = "chain A\nend {inner[0]} end\nchain B\nend {inner[1]} end"
  if a == b or a == b.reversed() {
    expect chains_in(text) fails Mistake { line_number: 5, problem: :repeated_chain("A") }
  } else {
    expect chains_in(text).size == 2
  }
}
