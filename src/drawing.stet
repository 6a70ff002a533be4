// Reads the rows of one solid. Its layers are side by side, with the bottom one first:
//
//     ###  ##.  #..
//     ###  ##.  #..
import ./file_spec { has_cube, is_heading, is_plain, is_row }
import ./mistake { Mistake, Problem }
import ./solid { Place, Solid, max_cubes, min_cubes }

// A solid whose rows are still being read.
pub type Drawing {
  pub readonly name: Text,
  pub readonly heading_line: Int,
  pub readonly places: List<Place> = [],
  pub readonly row_count: Size = 0,
  layer_count: Size = 0,
  width: Size = 0,
  spacing: List<u8> = [],  // the first row, with its cubes rubbed out
  ended: Problem? = none,  // what to say of another row, once a blank line or a comment has come
}
  claim @ended is none | some(:split_drawing | :split_by_comment)

pub fn Drawing.new(name: Str, heading_line: Int) -> Drawing { Drawing { name, heading_line } }

// It's where it should be, after reading these lines.
pub spec fn Drawing.follows(self, lines: [Str], count: Int) -> Bool {
  1 <= @heading_line <= count <= lines.size
    and is_heading(lines[@heading_line - 1])
    and (every i in @heading_line..count {
      if is_row(lines, i) { is_spacing_of(@spacing, lines[i].trim_end()) }
    })
    and if @row_count == 0 {
      every i in @heading_line..count { not is_row(lines, i) }
    } else {
      @ended is not none or is_row(lines, count - 1)
    }
}

// Someone who draws layers one below another would otherwise get a flat solid, with no warning.
pub fn Drawing.end_rows(edit self, problem: Problem) {
  proved require problem is :split_drawing | :split_by_comment

  if @row_count > 0 { @ended = problem }
}

pub fn Drawing.add_line(edit self, line: Str) {
  claim if fails problem { problem is not :repeated_shape(_) }
  claim @heading_line == old @heading_line
  claim if succeeds and line.trim().is_empty() {
    @row_count == old @row_count and (@row_count == 0 or @ended is not none)
  }

  claim if succeeds and not line.trim().is_empty() {
    @row_count == old @row_count + 1 and old @ended is none
  }

  claim if succeeds and not line.trim().is_empty() { is_spacing_of(@spacing, line.trim_end()) }
  claim if succeeds { is_plain(line) }
  claim if old @row_count > 0 { @spacing == old @spacing }
  claim if succeeds and line.trim().is_empty() { @places == old @places }
  claim if succeeds and not line.trim().is_empty() {
    every place: Place {
      @places.has(place)
        == ((old @places).has(place) or (place.row == old @row_count and has_cube(line, place)))
    }
  }

  if line.trim().is_empty() {
    @end_rows(:split_drawing)
    return
  }

  layers = line.words().list()
  spacing = spacing_of(line.trim_end())
  if @row_count == 0 {
    (@layer_count, @width, @spacing) = (layers.size, layers[0].size, spacing)
  }

  if @problem_with(line, layers, spacing) is some(problem) { fail problem }

  for layer, symbols in layers {
    for column, symbol in symbols.bytes {
      invariant every place: Place {
        @places.has(place)
          == ((old @places).has(place)
            or (place.row == @row_count
              and (place.layer, place.column) < (layer, column)
              and has_cube(line, place)))
      }

      if symbol == '#' { @places.push(Place { layer, row: @row_count, column }) }
    }
  }

  @row_count += 1
}

// Returns the first reason to refuse a row, given its layers and its spacing.
fn Drawing.problem_with(self, row: Str, layers: [Str], spacing: [u8]) -> Problem? {
  claim result is not some(:repeated_shape(_))
  claim if result is none { is_plain(row) and @ended is none and spacing == @spacing }

  if layers.any(layer => layer.bytes.any(symbol => symbol is not '#' | '.')) {
    return :unknown_symbol
  }

  // A lone carriage return or a form feed may look like the end of the row.
  if row.trim().bytes.any(symbol => symbol is not '#' | '.' | ' ' | '\t') { return :odd_separator }
  if @ended is some(problem) { return problem }
  if layers.size != @layer_count or layers.any(layer => layer.size != @width) {
    return :uneven_rows
  }

  if spacing != @spacing { return :shifted_row }

  // Spaces between cubes make each look like a layer, and only the real layers' gaps give it away.
  if @width == 1 and not is_evenly_spaced(row) { return :spaced_cubes }

  // The cubes only need counting if the row is long enough to have too many.
  room = max_cubes - @places.size
  if row.size > room and row.count("#") > room { return :too_many_cubes }
  none
}

fn is_evenly_spaced(row: Str) -> Bool {
  gaps = row.trim().split_in(ascii_set("#.")).filter(gap => not gap.is_empty())
  gaps.all(gap => gap == gaps[0])
}

// Returns the row with all of its cubes rubbed out.
fn spacing_of(row: [u8]) -> List<u8> {
  claim is_spacing_of(result, row)

  row.map(symbol => if symbol.is_space() { symbol } else { '.' })
}

spec fn is_spacing_of(spacing: [u8], row: [u8]) -> Bool {
  spacing.size == row.size and every i, symbol in row {
    spacing[i] == if symbol.is_space() { symbol } else { '.' }
  }
}

pub fn Drawing.finish(self) -> Solid {
  claim if succeeds { result.name == @name }
  claim if fails mistake { mistake.problem is :too_few_cubes }
  claim if succeeds {
    every place: Place { result.places.has(place) == @places.has(place) }
  }

  if @places.size < min_cubes {
    fail Mistake { line_number: @heading_line, problem: :too_few_cubes }
  }

  Solid { name: @name, places: @places.sorted_by(place => (place.layer, place.row, place.column)) }
}
