// Reads the file in which a guide draws solids. Each has a name, and then its layers side by side,
// with the bottom one first:
//
//     solid Steps
//     ###  ##.  #..
//     ###  ##.  #..
//
// The guide's own chains may be listed among them.
import ./chain { OwnChain }
import ./drilling { Drilling }
import ./listing { Listing, cubes_on, is_threaded_as }
import ./mistake { Mistake, Problem }
import ./shape { Shape, are_alike, is_shape_of }
import ./solid { Place, Solid, max_cubes, min_cubes }

pub data Contents { solids: List<Solid>, chains: List<OwnChain> }

// What the latest heading began.
type Section = nothing | drawing(Drawing) | listing(Listing)

// A solid whose rows are still being read.
type Drawing {
  name: Text,
  heading_line: Int,
  places: List<Place> = [],
  row_count: Size = 0,
  layer_count: Size = 0,
  width: Size = 0,
  spacing: List<u8> = [],  // the first row, with its cubes rubbed out
  ended: Problem? = none,  // what to say of another row, once a blank line or a comment has come
}
  claim @ended is none | some(:split_drawing | :split_by_comment)

// The solids that have been read.
type Shelf { solids: List<Solid> = [], names: Map<Shape, Text> = Map() }
  claim have_different_shapes(@solids)
  claim every solid in @solids {
    any key, _ in @names { is_shape_of(key, solid) }
  }
  claim every key, name in @names {
    any solid in @solids { is_shape_of(key, solid) and solid.name == name }
  }

pub fn parse(text: Str) -> Contents {
  spec lines = text.trim_prefix("\u{feff}").lines()

  // There's a solid for each heading, in order, and no two have the same name or shape.
  claim if succeeds { names_of(result.solids) == names_in(lines) }
  claim if succeeds { have_different_names(result.solids) }
  claim if succeeds { have_different_shapes(result.solids) }

  claim if succeeds { has_consecutive_rows(lines, lines.size) }
  claim if succeeds { has_aligned_rows(lines, lines.size) }
  claim if succeeds { has_plain_rows(lines, lines.size) }

  // Each solid has a cube just where a # was drawn under its heading.
  claim if succeeds {
    every i, solid in result.solids { shows(drawings_in(lines, lines.size)[i], solid.places) }
  }

  // A file is only refused for a repeated shape if a whole drawing is like an earlier one.
  claim if fails mistake and mistake.problem is :repeated_shape(_) {
    any end in 0..=lines.size {
      (end == lines.size or is_heading(lines[end]) or is_chain_heading(lines[end]))
        and ends_with_repeat(drawings_in(lines, end))
    }
  }

  // There's a chain for each `chain` line, in order, with the cubes that are listed under it.
  claim if succeeds { are_as_listed(result.chains, listings_in(lines, lines.size)) }
  claim if succeeds { result.chains.size == listings_in(lines, lines.size).size }
  claim if succeeds { are_different_chains(result.chains) }

  var shelf = Shelf {}, chains = List<OwnChain>(), current = Section.nothing
  for index, whole_line in text.trim_prefix("\u{feff}").lines() {
    spec names = names_of(shelf.solids)
      + if current is :drawing(drawing) { [drawing.name] } else { [] }

    invariant names == names_in(lines[..index])
    invariant if current is :drawing(drawing) {
      every earlier in shelf.solids { earlier.name != drawing.name }
    }

    invariant has_consecutive_rows(lines, index)
    invariant has_aligned_rows(lines, index)
    invariant has_plain_rows(lines, index)
    invariant if current is :drawing(drawing) { drawing.follows(lines, index) }

    spec drawings = drawings_in(lines, index)

    invariant drawings.size == shelf.solids.size + Int(current is :drawing(_))
    invariant every i, solid in shelf.solids { shows(drawings[i], solid.places) }
    invariant if current is :drawing(drawing) {
      drawing.row_count == drawings[drawings.size - 1].size
        and shows(drawings[drawings.size - 1], drawing.places)
    }

    spec listings = listings_in(lines, index)

    invariant (current is :listing(_)) == ends_in_chain(lines, index)
    invariant listings.size == chains.size + Int(current is :listing(_))
    invariant are_as_listed(chains, listings) and are_different_chains(chains)
    invariant if current is :listing(listed) {
      listed.name == listings[chains.size].name
        and listed.cubes == listings[chains.size].cubes
        and every earlier in chains { earlier.name != listed.name }
    }

    line_number = index + 1
    line = whole_line.trim()
    word = line.words().first()
    prove is_heading(lines[index]) == (word == "solid")
    prove is_chain_heading(lines[index]) == (word == "chain")
    prove is_body(lines[index])
      == not (line.is_empty() or line.starts_with("//") or word == "solid" or word == "chain")
    if line.starts_with("//") {
      if edit current is :drawing(drawing) { drawing.end_rows(:split_by_comment) }
      continue
    }

    if word == "solid" or word == "chain" {
      if current is :drawing(drawing) {
        solid = drawing.finish()
        proof repeats_an_earlier(drawings, shelf.solids, solid)
        shelf.add(solid, drawing.heading_line)
      }

      if current is :listing(listed) { chains.push(listed.finish(chains)) }
    }

    if word == "solid" {
      name = line.trim_prefix("solid").trim()
      if name.is_empty() { fail Mistake { line_number, problem: :no_name } }
      if shelf.solids.any(earlier => earlier.name == name) {
        fail Mistake { line_number, problem: :repeated_name }
      }

      current = :drawing(Drawing { name, heading_line: line_number })
    } else if word == "chain" {
      name = line.trim_prefix("chain").trim()
      if name.is_empty() { fail Mistake { line_number, problem: :no_chain_name } }
      if chains.any(earlier => earlier.name == name) {
        fail Mistake { line_number, problem: :repeated_chain_name }
      }

      current = :listing(Listing { name, heading_line: line_number })
    } else if edit current is :listing(listed) {
      if not line.is_empty() { listed.add_line(whole_line, line_number) }
    } else if edit current is :drawing(drawing) {
      drawing.add_line(whole_line) catch problem { fail Mistake { line_number, problem } }
    } else if not line.is_empty() {
      fail Mistake { line_number, problem: :no_heading }
    }
  }

  if current is :drawing(last) {
    solid = last.finish()
    proof repeats_an_earlier(drawings_in(lines, lines.size), shelf.solids, solid)
    shelf.add(solid, last.heading_line)
  }

  if current is :listing(last) { chains.push(last.finish(chains)) }
  if shelf.solids.is_empty() { fail Mistake { line_number: 1, problem: :no_solids } }
  Contents { solids: shelf.solids, chains }
}

spec fn names_of(solids: [Solid]) -> [[u8]] { solids.map(each => each.name.bytes) }

spec fn names_in(lines: [Str]) -> [[u8]] {
  lines.flat_map(line => {
    if is_heading(line) { [line.trim().trim_prefix("solid").trim()] } else { [] }
  })
}

spec fn is_heading(line: Str) -> Bool {
  opaque

  claim if result {
    not line.trim().starts_with("//") and not line.trim().is_empty()
  }

  line.trim().words().first() == "solid"
}

spec fn is_chain_heading(line: Str) -> Bool {
  opaque

  claim if result {
    not line.trim().starts_with("//") and not line.trim().is_empty()
  }

  line.trim().words().first() == "chain"
}

// It's a row of a solid, or a line of a chain.
spec fn is_body(line: Str) -> Bool {
  opaque
  not (line.trim().is_empty()
    or line.trim().starts_with("//")
    or is_heading(line)
    or is_chain_heading(line))
}

// The last heading in the first `count` lines is a chain's.
spec fn ends_in_chain(lines: [Str], count: Int) -> Bool {
  decreases count

  line = lines.get(count - 1) else return false
  is_chain_heading(line) or (not is_heading(line) and ends_in_chain(lines, count - 1))
}

spec fn is_row(lines: [Str], at: Int) -> Bool {
  opaque
  0 <= at < lines.size and is_body(lines[at]) and not ends_in_chain(lines, at)
}

spec data Listed { name: Str, cubes: List<Drilling> }

// Returns the name and the cubes of each chain in the first `count` lines.
spec fn listings_in(lines: [Str], count: Int) -> List<Listed> {
  decreases count

  line = lines.get(count - 1) else return []
  earlier = listings_in(lines, count - 1)
  if is_chain_heading(line) {
    return earlier + [Listed { name: line.trim().trim_prefix("chain").trim(), cubes: [] }]
  }

  if not is_body(line) or not ends_in_chain(lines, count - 1) { return earlier }
  last = earlier.last() else return earlier
  earlier.with_item_at(earlier.size - 1, Listed { ..last, cubes: last.cubes + cubes_on(line) })
}

spec fn are_as_listed(chains: [OwnChain], listings: [Listed]) -> Bool {
  chains.size <= listings.size and every i, own in chains {
    own.name == listings[i].name and is_threaded_as(own.chain, listings[i].cubes)
  }
}

pub spec fn are_different_chains(chains: [OwnChain]) -> Bool {
  every i in 0..chains.size {
    every j in 0..i {
      chains[j].name != chains[i].name and not chains[j].chain.is_like(chains[i].chain)
    }
  }
}

spec fn are_rows_of_one_solid(lines: [Str], above: Int, below: Int) -> Bool {
  0 <= above < below < lines.size
    and is_row(lines, above)
    and is_row(lines, below)
    and every i in above..below { not is_heading(lines[i]) }
}

spec fn has_consecutive_rows(lines: [Str], count: Int) -> Bool {
  every below in 0..count {
    every above in 0..below {
      if are_rows_of_one_solid(lines, above, below) { is_row(lines, below - 1) }
    }
  }
}

spec fn has_aligned_rows(lines: [Str], count: Int) -> Bool {
  every below in 0..count {
    every above in 0..below {
      if are_rows_of_one_solid(lines, above, below) {
        have_same_spacing(lines[above].trim_end(), lines[below].trim_end())
      }
    }
  }
}

spec fn has_plain_rows(lines: [Str], count: Int) -> Bool {
  every at in 0..count {
    if is_row(lines, at) { is_plain(lines[at]) }
  }
}

// Its layers have only spaces and tabs between them, so no editor shows it as two lines.
spec fn is_plain(row: Str) -> Bool {
  opaque
  every symbol in row.trim().bytes { symbol is '#' | '.' | ' ' | '\t' }
}

// Wherever one has white space, the other has the very same character.
spec fn have_same_spacing(a: [u8], b: [u8]) -> Bool {
  a.size == b.size and every i in 0..a.size {
    if a[i].is_space() or b[i].is_space() { a[i] == b[i] }
  }
}

// Returns the rows under each heading, in the first `count` lines.
spec fn drawings_in(lines: [Str], count: Int) -> List<List<Str>> {
  decreases count

  line = lines.get(count - 1) else return []
  earlier = drawings_in(lines, count - 1)
  if is_heading(line) { return earlier + [[]] }
  if not is_row(lines, count - 1) or earlier.is_empty() { return earlier }
  earlier.with_item_at(earlier.size - 1, earlier[earlier.size - 1] + [line])
}

spec fn ends_with_repeat(drawings: [List<Str>]) -> Bool {
  opaque
  any i in 0..drawings.size - 1 {
    any a: Solid {
      any b: Solid {
        shows(drawings[i], a.places)
          and shows(drawings[drawings.size - 1], b.places)
          and are_alike(a.places, b.places)
      }
    }
  }
}

proof fn repeats_an_earlier(drawings: [List<Str>], solids: [Solid], last: Solid) {
  require drawings.size == solids.size + 1, shows(drawings[solids.size], last.places)
  require every i, solid in solids { shows(drawings[i], solid.places) }
  claim if any earlier in solids { are_alike(earlier.places, last.places) } {
    ends_with_repeat(drawings)
  }
}

spec fn shows(rows: [Str], places: [Place]) -> Bool {
  opaque
  every place: Place {
    places.has(place) == (place.row < rows.size and has_cube(rows[place.row], place))
  }
}

spec fn has_cube(row: Str, place: Place) -> Bool {
  opaque
  row.word_list().get(place.layer) is some(layer) and layer.get(place.column) == '#'
}

pub spec fn have_different_names(solids: [Solid]) -> Bool {
  every i in 0..solids.size {
    every j in 0..i { solids[i].name != solids[j].name }
  }
}

spec fn have_different_shapes(solids: [Solid]) -> Bool {
  every i in 0..solids.size {
    every j in 0..i { not are_alike(solids[j].places, solids[i].places) }
  }
}

// It's where it should be, after reading these lines.
spec fn Drawing.follows(self, lines: [Str], count: Int) -> Bool {
  1 <= @heading_line <= count <= lines.size
    and is_heading(lines[@heading_line - 1])
    and (every i in @heading_line..count {
      if is_row(lines, i) { is_spacing_of(@spacing, lines[i].trim_end()) }
    })
    and if @row_count == 0 {
      every i in @heading_line..count { not is_row(lines, i) }
    } else {
      @ended is not none or is_row(lines, count - 1)
    }
}

// Someone who draws layers one below another would otherwise get a flat solid, with no warning.
fn Drawing.end_rows(edit self, problem: Problem) {
  proved require problem is :split_drawing | :split_by_comment

  if @row_count > 0 { @ended = problem }
}

fn Drawing.add_line(edit self, line: Str) {
  claim if fails problem { problem is not :repeated_shape(_) }
  claim @heading_line == old @heading_line
  claim if succeeds and line.trim().is_empty() {
    @row_count == old @row_count and (@row_count == 0 or @ended is not none)
  }

  claim if succeeds and not line.trim().is_empty() {
    @row_count == old @row_count + 1 and old @ended is none
  }

  claim if succeeds and not line.trim().is_empty() { is_spacing_of(@spacing, line.trim_end()) }
  claim if succeeds { is_plain(line) }
  claim if old @row_count > 0 { @spacing == old @spacing }
  claim if succeeds and line.trim().is_empty() { @places == old @places }
  claim if succeeds and not line.trim().is_empty() {
    every place: Place {
      @places.has(place)
        == ((old @places).has(place) or (place.row == old @row_count and has_cube(line, place)))
    }
  }

  if line.trim().is_empty() {
    @end_rows(:split_drawing)
    return
  }

  layers = line.words().list()
  if layers.any(layer => layer.bytes.any(symbol => symbol is not '#' | '.')) {
    fail Problem.unknown_symbol
  }

  // A lone carriage return or a form feed may look like the end of the row.
  if line.trim().bytes.any(symbol => symbol is not '#' | '.' | ' ' | '\t') {
    fail Problem.odd_separator
  }

  if @ended is some(problem) { fail problem }

  spacing = spacing_of(line.trim_end())
  if @row_count == 0 {
    (@layer_count, @width, @spacing) = (layers.size, layers[0].size, spacing)
  }

  if layers.size != @layer_count or layers.any(layer => layer.size != @width) {
    fail Problem.uneven_rows
  }

  if spacing != @spacing { fail Problem.shifted_row }

  // Spaces between cubes make each look like a layer, and only the real layers' gaps give it away.
  if @width == 1 and not is_evenly_spaced(line) { fail Problem.spaced_cubes }

  for layer, symbols in layers {
    for column, symbol in symbols.bytes {
      invariant every place: Place {
        @places.has(place)
          == ((old @places).has(place)
            or (place.row == @row_count
              and (place.layer, place.column) < (layer, column)
              and has_cube(line, place)))
      }

      if symbol != '#' { continue }
      if @places.size == max_cubes { fail Problem.too_many_cubes }
      @places.push(Place { layer, row: @row_count, column })
    }
  }

  @row_count += 1
}

fn is_evenly_spaced(row: Str) -> Bool {
  gaps = row.trim().split_in(ascii_set("#.")).filter(gap => not gap.is_empty())
  gaps.all(gap => gap == gaps[0])
}

// Returns the row with all of its cubes rubbed out.
fn spacing_of(row: [u8]) -> List<u8> {
  claim is_spacing_of(result, row)

  row.map(symbol => if symbol.is_space() { symbol } else { '.' })
}

spec fn is_spacing_of(spacing: [u8], row: [u8]) -> Bool {
  spacing.size == row.size and every i, symbol in row {
    spacing[i] == if symbol.is_space() { symbol } else { '.' }
  }
}

fn Drawing.finish(self) -> Solid {
  claim if succeeds { result.name == @name }
  claim if fails mistake { mistake.problem is :too_few_cubes }
  claim if succeeds {
    every place: Place { result.places.has(place) == @places.has(place) }
  }

  if @places.size < min_cubes {
    fail Mistake { line_number: @heading_line, problem: :too_few_cubes }
  }

  Solid { name: @name, places: @places.sorted_by(place => (place.layer, place.row, place.column)) }
}

fn Shelf.add(edit self, solid: Solid, line_number: Int) {
  claim if succeeds { @solids == old @solids + [solid] }

  // A solid is only refused if the one that's named really is like it.
  claim if fails mistake {
    mistake.line_number == line_number
      and mistake.problem is :repeated_shape(name)
      and any earlier in old @solids {
        earlier.name == name and are_alike(earlier.places, solid.places)
      }
  }

  key = shape.of(solid)
  prove every earlier in @solids {
    every other, _ in @names {
      if is_shape_of(other, earlier) { (other == key) == are_alike(earlier.places, solid.places) }
    }
  } by {
    shape.tells_apart(earlier, other, solid, key)
  }

  if @names.get(key) is some(name) { fail Mistake { line_number, problem: :repeated_shape(name) } }
  @names[key] = solid.name
  @solids.push(solid)
}
