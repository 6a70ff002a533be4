// Reads a chain that the guide already owns. Its cubes may be numbered, as in a threading list:
//
//     chain Red
//     end straight elbow
//     4 elbow  5 end
import ./chain { Chain, Joint, OwnChain }
import ./drilling { Drilling }
import ./mistake { Mistake }
import ./solid { max_cubes, min_cubes }

// A chain whose cubes are still being read.
pub data Listing {
  name: Text,
  heading_line: Int,
  cubes: List<Drilling> = [],
  number_line: Int? = none,  // where a number is still waiting for its cube
}

pub fn Listing.add_line(edit self, line: Str, line_number: Int) {
  claim if succeeds { @cubes == old @cubes + cubes_on(line) }
  claim if fails mistake { mistake.problem is :unknown_word | :wrong_number }

  for word in line.words().list() {
    if Drilling.from_name(word) is some(cube) {
      @cubes.push(cube)
      @number_line = none
    } else {
      number = word.parse_digits(10) else fail Mistake { line_number, problem: :unknown_word }
      if number != @cubes.size + 1 { fail Mistake { line_number, problem: :wrong_number } }
      @number_line = line_number
    }
  }
}

pub spec fn cubes_on(line: Str) -> [Drilling] {
  opaque
  line.word_list().filter_map(word => cube_called(word))
}

spec fn cube_called(word: [u8]) -> Drilling? {
  if word == "end" { return :end }
  if word == "straight" { return :straight }
  if word == "elbow" { :elbow } else { none }
}

pub fn Listing.finish(self, earlier: [OwnChain]) -> OwnChain {
  claim if succeeds {
    result.name == @name and is_threaded_as(result.chain, @cubes)
  }

  claim if succeeds {
    every other in earlier { not other.chain.is_like(result.chain) }
  }

  claim if fails mistake { mistake.problem is not :repeated_shape(_) }

  if @number_line is some(line_number) { fail Mistake { line_number, problem: :wrong_number } }

  line_number = @heading_line
  if not (min_cubes <= @cubes.size <= max_cubes) {
    fail Mistake { line_number, problem: :wrong_chain_length }
  }

  inner = @cubes[1..@cubes.size - 1]
  if @cubes[0] is not :end or @cubes[@cubes.size - 1] is not :end or inner.has(:end) {
    fail Mistake { line_number, problem: :misplaced_ends }
  }

  chain = Chain {
    joints: inner.map(cube => if cube is :straight { Joint.straight } else { :elbow }),
  }

  if earlier.first_where(other => other.chain.is_like(chain)) is some(other) {
    fail Mistake { line_number, problem: :repeated_chain(other.name) }
  }

  OwnChain { name: @name, chain }
}

pub spec fn is_threaded_as(chain: Chain, cubes: [Drilling]) -> Bool {
  opaque
  cubes.size == chain.joints.size + 2
    and cubes[0] is :end
    and cubes[cubes.size - 1] is :end
    and every i, joint in chain.joints {
      if joint is :straight { cubes[i + 1] is :straight } else { cubes[i + 1] is :elbow }
    }
}
