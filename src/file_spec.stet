// What a file's lines mean, for the claims of the code that reads them. None of this is built, and
// it has to stay apart from that code, or one slip could change both.
import ./chain { OwnChain }
import ./drilling { Drilling }
import ./listing { cubes_on, is_threaded_as }
import ./shape { are_alike }
import ./solid { Place, Solid }

pub spec fn names_of(solids: [Solid]) -> [[u8]] { solids.map(each => each.name.bytes) }

pub spec fn names_in(lines: [Str]) -> [[u8]] {
  lines.flat_map(line => {
    if is_heading(line) { [line.trim().trim_prefix("solid").trim()] } else { [] }
  })
}

pub spec fn is_heading(line: Str) -> Bool {
  opaque

  claim if result {
    not line.trim().starts_with("//") and not line.trim().is_empty()
  }

  line.trim().words().first() == "solid"
}

pub spec fn is_chain_heading(line: Str) -> Bool {
  opaque

  claim if result {
    not line.trim().starts_with("//") and not line.trim().is_empty()
  }

  line.trim().words().first() == "chain"
}

// It's a row of a solid, or a line of a chain.
pub spec fn is_body(line: Str) -> Bool {
  opaque
  not (line.trim().is_empty()
    or line.trim().starts_with("//")
    or is_heading(line)
    or is_chain_heading(line))
}

// The last heading in the first `count` lines is a chain's.
pub spec fn ends_in_chain(lines: [Str], count: Int) -> Bool {
  decreases count

  line = lines.get(count - 1) else return false
  is_chain_heading(line) or (not is_heading(line) and ends_in_chain(lines, count - 1))
}

pub spec fn is_row(lines: [Str], at: Int) -> Bool {
  opaque
  0 <= at < lines.size and is_body(lines[at]) and not ends_in_chain(lines, at)
}

pub spec data Listed { name: Str, cubes: List<Drilling> }

// Returns the name and the cubes of each chain in the first `count` lines.
pub spec fn listings_in(lines: [Str], count: Int) -> List<Listed> {
  decreases count

  line = lines.get(count - 1) else return []
  earlier = listings_in(lines, count - 1)
  if is_chain_heading(line) {
    return earlier + [Listed { name: line.trim().trim_prefix("chain").trim(), cubes: [] }]
  }

  if not is_body(line) or not ends_in_chain(lines, count - 1) { return earlier }
  last = earlier.last() else return earlier
  earlier.with_item_at(earlier.size - 1, Listed { ..last, cubes: last.cubes + cubes_on(line) })
}

pub spec fn are_as_listed(chains: [OwnChain], listings: [Listed]) -> Bool {
  chains.size <= listings.size and every i, own in chains {
    own.name == listings[i].name and is_threaded_as(own.chain, listings[i].cubes)
  }
}

pub spec fn are_different_chains(chains: [OwnChain]) -> Bool {
  every i in 0..chains.size {
    every j in 0..i {
      chains[j].name != chains[i].name and not chains[j].chain.is_like(chains[i].chain)
    }
  }
}

spec fn are_rows_of_one_solid(lines: [Str], above: Int, below: Int) -> Bool {
  0 <= above < below < lines.size
    and is_row(lines, above)
    and is_row(lines, below)
    and every i in above..below { not is_heading(lines[i]) }
}

pub spec fn has_consecutive_rows(lines: [Str], count: Int) -> Bool {
  every below in 0..count {
    every above in 0..below {
      if are_rows_of_one_solid(lines, above, below) { is_row(lines, below - 1) }
    }
  }
}

pub spec fn has_aligned_rows(lines: [Str], count: Int) -> Bool {
  every below in 0..count {
    every above in 0..below {
      if are_rows_of_one_solid(lines, above, below) {
        have_same_spacing(lines[above].trim_end(), lines[below].trim_end())
      }
    }
  }
}

pub spec fn has_plain_rows(lines: [Str], count: Int) -> Bool {
  every at in 0..count {
    if is_row(lines, at) { is_plain(lines[at]) }
  }
}

// Its layers have only spaces and tabs between them, so no editor shows it as two lines.
pub spec fn is_plain(row: Str) -> Bool {
  opaque
  every symbol in row.trim().bytes { symbol is '#' | '.' | ' ' | '\t' }
}

// Wherever one has white space, the other has the very same character.
spec fn have_same_spacing(a: [u8], b: [u8]) -> Bool {
  a.size == b.size and every i in 0..a.size {
    if a[i].is_space() or b[i].is_space() { a[i] == b[i] }
  }
}

// Returns the rows under each heading, in the first `count` lines.
pub spec fn drawings_in(lines: [Str], count: Int) -> List<List<Str>> {
  decreases count

  line = lines.get(count - 1) else return []
  earlier = drawings_in(lines, count - 1)
  if is_heading(line) { return earlier + [[]] }
  if not is_row(lines, count - 1) or earlier.is_empty() { return earlier }
  earlier.with_item_at(earlier.size - 1, earlier[earlier.size - 1] + [line])
}

pub spec fn ends_with_repeat(drawings: [List<Str>]) -> Bool {
  opaque
  any i in 0..drawings.size - 1 {
    any a: Solid {
      any b: Solid {
        shows(drawings[i], a.places)
          and shows(drawings[drawings.size - 1], b.places)
          and are_alike(a.places, b.places)
      }
    }
  }
}

pub proof fn repeats_an_earlier(drawings: [List<Str>], solids: [Solid], last: Solid) {
  require drawings.size == solids.size + 1, shows(drawings[solids.size], last.places)
  require every i, solid in solids { shows(drawings[i], solid.places) }
  claim if any earlier in solids { are_alike(earlier.places, last.places) } {
    ends_with_repeat(drawings)
  }
}

pub spec fn shows(rows: [Str], places: [Place]) -> Bool {
  opaque
  every place: Place {
    places.has(place) == (place.row < rows.size and has_cube(rows[place.row], place))
  }
}

pub spec fn has_cube(row: Str, place: Place) -> Bool {
  opaque
  row.word_list().get(place.layer) is some(layer) and layer.get(place.column) == '#'
}

pub spec fn have_different_names(solids: [Solid]) -> Bool {
  every i in 0..solids.size {
    every j in 0..i { solids[i].name != solids[j].name }
  }
}

pub spec fn have_different_shapes(solids: [Solid]) -> Bool {
  every i in 0..solids.size {
    every j in 0..i { not are_alike(solids[j].places, solids[i].places) }
  }
}
