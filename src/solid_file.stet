// Reads the file in which a guide draws solids. Each has a name, and then its layers side by side,
// with the bottom one first:
//
//     solid Steps
//     ###  ##.  #..
//     ###  ##.  #..
//
// The guide's own chains may be listed among them.
import ./chain { OwnChain }
import ./drawing { Drawing }
import ./file_spec {
  are_as_listed, are_different_chains, drawings_in, ends_in_chain, ends_with_repeat,
  has_aligned_rows, has_consecutive_rows, has_plain_rows, have_different_names,
  have_different_shapes, is_body, is_chain_heading, is_heading, listings_in, names_in, names_of,
  repeats_an_earlier, shows,
}
import ./listing { Listing }
import ./mistake { Mistake, Problem }
import ./shape { Shape, are_alike, is_shape_of }
import ./solid { Solid }

pub data Contents { solids: List<Solid>, chains: List<OwnChain> }

// What the latest heading began.
type Section = nothing | drawing(Drawing) | listing(Listing)

// The solids that have been read.
type Shelf { solids: List<Solid> = [], names: Map<Shape, Text> = Map() }
  claim have_different_shapes(@solids)
  claim every solid in @solids {
    any key, _ in @names { is_shape_of(key, solid) }
  }
  claim every key, name in @names {
    any solid in @solids { is_shape_of(key, solid) and solid.name == name }
  }

pub fn parse(text: Str) -> Contents {
  spec lines = text.trim_prefix("\u{feff}").lines()

  // There's a solid for each heading, in order, and no two have the same name or shape.
  claim if succeeds { names_of(result.solids) == names_in(lines) }
  claim if succeeds { have_different_names(result.solids) }
  claim if succeeds { have_different_shapes(result.solids) }

  claim if succeeds { has_consecutive_rows(lines, lines.size) }
  claim if succeeds { has_aligned_rows(lines, lines.size) }
  claim if succeeds { has_plain_rows(lines, lines.size) }

  // Each solid has a cube just where a # was drawn under its heading.
  claim if succeeds {
    every i, solid in result.solids { shows(drawings_in(lines, lines.size)[i], solid.places) }
  }

  // A file is only refused for a repeated shape if a whole drawing is like an earlier one.
  claim if fails mistake and mistake.problem is :repeated_shape(_) {
    any end in 0..=lines.size {
      (end == lines.size or is_heading(lines[end]) or is_chain_heading(lines[end]))
        and ends_with_repeat(drawings_in(lines, end))
    }
  }

  // There's a chain for each `chain` line, in order, with the cubes that are listed under it.
  claim if succeeds { are_as_listed(result.chains, listings_in(lines, lines.size)) }
  claim if succeeds { result.chains.size == listings_in(lines, lines.size).size }
  claim if succeeds { are_different_chains(result.chains) }

  var shelf = Shelf {}, chains = List<OwnChain>(), current = Section.nothing
  for index, whole_line in text.trim_prefix("\u{feff}").lines() {
    spec names = names_of(shelf.solids)
      + if current is :drawing(drawing) { [drawing.name] } else { [] }

    invariant names == names_in(lines[..index])
    invariant if current is :drawing(drawing) {
      every earlier in shelf.solids { earlier.name != drawing.name }
    }

    invariant has_consecutive_rows(lines, index)
    invariant has_aligned_rows(lines, index)
    invariant has_plain_rows(lines, index)
    invariant if current is :drawing(drawing) { drawing.follows(lines, index) }

    spec drawings = drawings_in(lines, index)

    invariant drawings.size == shelf.solids.size + Int(current is :drawing(_))
    invariant every i, solid in shelf.solids { shows(drawings[i], solid.places) }
    invariant if current is :drawing(drawing) {
      drawing.row_count == drawings[drawings.size - 1].size
        and shows(drawings[drawings.size - 1], drawing.places)
    }

    spec listings = listings_in(lines, index)

    invariant (current is :listing(_)) == ends_in_chain(lines, index)
    invariant listings.size == chains.size + Int(current is :listing(_))
    invariant are_as_listed(chains, listings) and are_different_chains(chains)
    invariant if current is :listing(listed) {
      listed.name == listings[chains.size].name
        and listed.cubes == listings[chains.size].cubes
        and every earlier in chains { earlier.name != listed.name }
    }

    line_number = index + 1
    line = whole_line.trim()
    word = line.words().first()
    prove is_heading(lines[index]) == (word == "solid")
    prove is_chain_heading(lines[index]) == (word == "chain")
    prove is_body(lines[index])
      == not (line.is_empty() or line.starts_with("//") or word == "solid" or word == "chain")
    if line.starts_with("//") {
      if edit current is :drawing(drawing) { drawing.end_rows(:split_by_comment) }
      continue
    }

    if word == "solid" or word == "chain" {
      if current is :drawing(drawing) {
        solid = drawing.finish()
        proof repeats_an_earlier(drawings, shelf.solids, solid)
        shelf.add(solid, drawing.heading_line)
      }

      if current is :listing(listed) { chains.push(listed.finish(chains)) }
    }

    if word == "solid" {
      name = line.trim_prefix("solid").trim()
      if name.is_empty() { fail Mistake { line_number, problem: :no_name } }
      if shelf.solids.any(earlier => earlier.name == name) {
        fail Mistake { line_number, problem: :repeated_name }
      }

      current = :drawing(Drawing.new(name, line_number))
    } else if word == "chain" {
      name = line.trim_prefix("chain").trim()
      if name.is_empty() { fail Mistake { line_number, problem: :no_chain_name } }
      if chains.any(earlier => earlier.name == name) {
        fail Mistake { line_number, problem: :repeated_chain_name }
      }

      current = :listing(Listing { name, heading_line: line_number })
    } else if edit current is :listing(listed) {
      if not line.is_empty() { listed.add_line(whole_line, line_number) }
    } else if edit current is :drawing(drawing) {
      drawing.add_line(whole_line) catch problem { fail Mistake { line_number, problem } }
    } else if not line.is_empty() {
      fail Mistake { line_number, problem: :no_heading }
    }
  }

  if current is :drawing(last) {
    solid = last.finish()
    proof repeats_an_earlier(drawings_in(lines, lines.size), shelf.solids, solid)
    shelf.add(solid, last.heading_line)
  }

  if current is :listing(last) { chains.push(last.finish(chains)) }
  if shelf.solids.is_empty() { fail Mistake { line_number: 1, problem: :no_solids } }
  Contents { solids: shelf.solids, chains }
}

fn Shelf.add(edit self, solid: Solid, line_number: Int) {
  claim if succeeds { @solids == old @solids + [solid] }

  // A solid is only refused if the one that's named really is like it.
  claim if fails mistake {
    mistake.line_number == line_number
      and mistake.problem is :repeated_shape(name)
      and any earlier in old @solids {
        earlier.name == name and are_alike(earlier.places, solid.places)
      }
  }

  key = shape.of(solid)
  prove every earlier in @solids {
    every other, _ in @names {
      if is_shape_of(other, earlier) { (other == key) == are_alike(earlier.places, solid.places) }
    }
  } by {
    shape.tells_apart(earlier, other, solid, key)
  }

  if @names.get(key) is some(name) { fail Mistake { line_number, problem: :repeated_shape(name) } }
  @names[key] = solid.name
  @solids.push(solid)
}
