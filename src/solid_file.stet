// Reads the file in which a guide draws solids. Each has a name, and then its layers side by side,
// with the bottom one first:
//
//     solid Steps
//     ###  ##.  #..
//     ###  ##.  #..
//
// The guide's own chains may be listed among them.
import ./chain { OwnChain }
import ./drawing { Drawing }
import ./file_spec {
  Listed, are_as_listed, are_different_chains, drawings_in, ends_in_chain, ends_with_repeat,
  has_aligned_rows, has_consecutive_rows, has_plain_rows, have_different_names,
  have_different_shapes, is_body, is_chain_heading, is_heading, listings_in, names_in, names_of,
  repeats_an_earlier, shows,
}
import ./listing { Listing }
import ./mistake { Mistake, Problem }
import ./shape { Shape, are_alike, is_shape_of }
import ./solid { Solid }

pub data Contents { solids: List<Solid>, chains: List<OwnChain> }

pub fn parse(text: Str) -> Contents {
  spec lines = text.trim_prefix("\u{feff}").lines()

  // There's a solid for each heading, in order, and no two have the same name or shape.
  claim if succeeds { names_of(result.solids) == names_in(lines) }
  claim if succeeds { have_different_names(result.solids) }
  claim if succeeds { have_different_shapes(result.solids) }

  claim if succeeds { has_consecutive_rows(lines, lines.size) }
  claim if succeeds { has_aligned_rows(lines, lines.size) }
  claim if succeeds { has_plain_rows(lines, lines.size) }

  // Each solid has a cube just where a # was drawn under its heading.
  claim if succeeds {
    every i, solid in result.solids { shows(drawings_in(lines, lines.size)[i], solid.places) }
  }

  // A file is only refused for a repeated shape if a whole drawing is like an earlier one.
  claim if fails mistake and mistake.problem is :repeated_shape(_) {
    any end in 0..=lines.size {
      (end == lines.size or is_heading(lines[end]) or is_chain_heading(lines[end]))
        and ends_with_repeat(drawings_in(lines, end))
    }
  }

  // There's a chain for each `chain` line, in order, with the cubes that are listed under it.
  claim if succeeds { are_as_listed(result.chains, listings_in(lines, lines.size)) }
  claim if succeeds { result.chains.size == listings_in(lines, lines.size).size }
  claim if succeeds { are_different_chains(result.chains) }

  all_lines = text.trim_prefix("\u{feff}").lines()
  var reader = Reader { lines: all_lines }
  for index, line in all_lines {
    invariant identical(reader.lines, lines) and reader.line_count == index

    // At the last line, this is what the claims above say.
    invariant reader.has_contents() and reader.has_sound_rows()

    if heading_on(line) is some(heading) {
      reader.finish_section()
      reader.begin_section(heading)
    } else {
      reader.read_line()
    }
  }

  reader.finish_section()
  if reader.shelf.solids.is_empty() { fail Mistake { line_number: 1, problem: :no_solids } }
  Contents { solids: reader.shelf.solids, chains: reader.chains }
}

// The word that begins a section, and what to say of a name after it that's missing or taken.
table Heading | no_name: Problem | repeated_name: Problem {
  solid       | :no_name         | :repeated_name
  chain       | :no_chain_name   | :repeated_chain_name
}

fn heading_on(line: Str) -> Heading? {
  claim (result is some(:solid)) == is_heading(line)
  claim (result is some(:chain)) == is_chain_heading(line)

  Heading.from_name(try line.words().first())
}

// The sections that are finished, and the one that's being read.
type Reader {
  lines: [Str],
  line_count: Size = 0,  // how many of them have been read
  shelf: Shelf = Shelf {},
  chains: List<OwnChain> = [],
  current: Section = :nothing,
}

type Section = nothing | drawing(Drawing) | listing(Listing)

// Reads the next line, which is this kind of heading.
fn Reader.begin_section(edit self, heading: Heading) {
  proved require @line_count < @lines.size and heading_on(@lines[@line_count]) == heading
  proved require @current is :nothing and @has_contents() and are_sound_rows(@lines, @line_count)
  claim if succeeds {
    @line_count == old @line_count + 1 and @has_contents() and @has_sound_rows()
  }

  claim if fails mistake { mistake.problem is not :repeated_shape(_) }

  @line_count += 1
  (line_number, line) = (@line_count, @lines[@line_count - 1])
  name = line.trim().trim_prefix(heading.name).trim()
  if name.is_empty() { fail Mistake { line_number, problem: heading.no_name } }
  if @has_used(heading, name) { fail Mistake { line_number, problem: heading.repeated_name } }

  @current = match heading {
    :solid => :drawing(Drawing.new(name, line_number))
    :chain => :listing(Listing { name, heading_line: line_number })
  }
}

fn Reader.has_used(self, heading: Heading, name: Str) -> Bool {
  match heading {
    :solid => @shelf.solids.any(earlier => earlier.name == name)
    :chain => @chains.any(earlier => earlier.name == name)
  }
}

// Reads the next line, which isn't a heading.
fn Reader.read_line(edit self) {
  proved require @line_count < @lines.size and heading_on(@lines[@line_count]) is none
  proved require @has_contents() and @has_sound_rows()
  claim if succeeds {
    @line_count == old @line_count + 1 and @has_contents() and @has_sound_rows()
  }

  claim if fails mistake { mistake.problem is not :repeated_shape(_) }

  @line_count += 1
  (line_number, line) = (@line_count, @lines[@line_count - 1])
  prove is_body(line) == not (line.trim().is_empty() or line.trim().starts_with("//"))
  if line.trim().starts_with("//") {
    if edit @current is :drawing(drawing) { drawing.end_rows(:split_by_comment) }
  } else if edit @current is :drawing(drawing) {
    drawing.add_line(line) catch problem { fail Mistake { line_number, problem } }
  } else if not line.trim().is_empty() {
    if edit @current is :listing(listed) {
      listed.add_line(line, line_number)
    } else {
      fail Mistake { line_number, problem: :no_heading }
    }
  }
}

fn Reader.finish_section(edit self) {
  proved require @has_contents()
  claim if succeeds { @current is :nothing and @has_contents() }
  claim if fails mistake and mistake.problem is :repeated_shape(_) {
    ends_with_repeat(drawings_in(@lines, @line_count))
  }

  match @current {
    :drawing(drawing) => {
      solid = drawing.finish()
      proof repeats_an_earlier(drawings_in(@lines, @line_count), @shelf.solids, solid)
      @shelf.add(solid, drawing.heading_line)
    }
    :listing(listed) => @chains.push(listed.finish(@chains))
    :nothing => {}
  }

  @current = :nothing
}

// The solids that have been read.
type Shelf { solids: List<Solid> = [], names: Map<Shape, Text> = Map() }
  claim have_different_shapes(@solids)
  claim every solid in @solids {
    any key, _ in @names { is_shape_of(key, solid) }
  }
  claim every key, name in @names {
    any solid in @solids { is_shape_of(key, solid) and solid.name == name }
  }

fn Shelf.add(edit self, solid: Solid, line_number: Int) {
  claim if succeeds { @solids == old @solids + [solid] }

  // A solid is only refused if the one that's named really is like it.
  claim if fails mistake {
    mistake.line_number == line_number
      and mistake.problem is :repeated_shape(name)
      and any earlier in old @solids {
        earlier.name == name and are_alike(earlier.places, solid.places)
      }
  }

  key = shape.of(solid)
  prove every earlier in @solids {
    every other, _ in @names {
      if is_shape_of(other, earlier) { (other == key) == are_alike(earlier.places, solid.places) }
    }
  } by {
    shape.tells_apart(earlier, other, solid, key)
  }

  if @names.get(key) is some(name) { fail Mistake { line_number, problem: :repeated_shape(name) } }
  @names[key] = solid.name
  @solids.push(solid)
}

// The rows so far keep the rules, and it's in the section that they end in.
spec fn Reader.has_sound_rows(self) -> Bool {
  are_sound_rows(@lines, @line_count)
    and (@current is :listing(_)) == ends_in_chain(@lines, @line_count)
    and if @current is :drawing(drawing) { drawing.follows(@lines, @line_count) }
}

spec fn are_sound_rows(lines: [Str], count: Int) -> Bool {
  has_consecutive_rows(lines, count)
    and has_aligned_rows(lines, count)
    and has_plain_rows(lines, count)
}

// It has just the solids and chains that are in the lines so far.
spec fn Reader.has_contents(self) -> Bool {
  @line_count <= @lines.size
    and @has_names(names_in(@lines[..@line_count]))
    and @has_drawings(drawings_in(@lines, @line_count))
    and @has_listings(listings_in(@lines, @line_count))
}

// Its solids have these names, and the one that's being read has a new one.
spec fn Reader.has_names(self, names: [[u8]]) -> Bool {
  have_different_names(@shelf.solids) and match @current {
    :drawing(drawing) => names == names_of(@shelf.solids) + [drawing.name]
      and every earlier in @shelf.solids { earlier.name != drawing.name }
    else => names == names_of(@shelf.solids)
  }
}

// Its solids, and any that's being read, are as these rows show them.
spec fn Reader.has_drawings(self, drawings: [List<Str>]) -> Bool {
  drawings.size == @shelf.solids.size + Int(@current is :drawing(_))
    and (every i, solid in @shelf.solids { shows(drawings[i], solid.places) })
    and if @current is :drawing(drawing) {
      drawing.row_count == drawings[drawings.size - 1].size
        and shows(drawings[drawings.size - 1], drawing.places)
    }
}

// Its chains, and any that's being read, are as they're listed here, and are all different.
spec fn Reader.has_listings(self, listings: [Listed]) -> Bool {
  listings.size == @chains.size + Int(@current is :listing(_))
    and are_as_listed(@chains, listings)
    and are_different_chains(@chains)
    and if @current is :listing(listed) {
      listed.name == listings[@chains.size].name
        and listed.cubes == listings[@chains.size].cubes
        and every earlier in @chains { earlier.name != listed.name }
    }
}
