import random
import ./model
import ./solid { Place }

fn place(layer: Size, row: Size, column: Size) -> Place { Place { layer, row, column } }

test "layers are read from left to right, and solids in order" {
  solids = parse("// Two shapes\n\nsolid Low  step\n\n##  #.\n.#  ..\n\nsolid Rod\n  ###\n").solids
  expect solids.map(solid => solid.name) == ["Low  step", "Rod"]
  expect solids[0].places == [place(0, 0, 0), place(0, 0, 1), place(0, 1, 1), place(1, 0, 0)]
  expect solids[1].places == [place(0, 0, 0), place(0, 0, 1), place(0, 0, 2)]
}

test "any drawing gives a cube for each # and no others" (is_cube: [Bool; 60]) {
  var text = "solid A\n", expected = Set<Place>()
  for row in 0..4 {
    for layer in 0..3 {
      for column in 0..5 {
        has_cube = is_cube[15 * row + 5 * layer + column]
        text.add(if has_cube { "#" } else { "." })
        if has_cube { expected.add(place(layer, row, column)) }
      }

      text.add(if layer < 2 { "  " } else { "\n" })
    }
  }

  if expected.size < 2 {
    expect parse(text) fails Mistake { line_number: 1, problem: :too_few_cubes }
  } else {
    expect Set.of(parse(text).solids[0].places) == expected
  }
}

table Line | text: Str {
  row      | "##"
  gaps     | ".."
  blank    | ""
  spaces   | " \t"
  comment  | "// top"
  indented | "  //##"
}

type Lines = List<Line> where it.size <= 8

test "a solid's rows have nothing between them, whatever comes before and after" (lines: Lines) {
  text = "solid A\n###\n// Next\nsolid B\n" + lines.map(line => "{line.text}\n").join("")
  rows = List.filled_by(lines.size, i => i).filter(i => lines[i] is :row | :gaps)
  if rows.first_where(i => i != rows[0] and not rows.has(i - 1)) is some(stray) {
    expect parse(text) fails mistake
      and mistake.line_number == 5 + stray
      and mistake.problem.message().contains("side by side")
  } else if lines.has(:row) {
    expect parse(text).solids[1].size() == 2 * lines.count(line => line is :row)
  }
}

table Space       | text: Str | may_part_layers: Bool {
  one             | " "       | true
  two             | "  "      | true
  tab             | "\t"      | true
  one_tab         | " \t"     | true
  tab_one         | "\t "     | true
  form_feed       | "\u{c}"   | false
  carriage_return | " \r"     | false
}

fn spaced(layers: [Str], spaces: [Space]) -> Text {
  List.filled_by(layers.size, i => "{spaces[i].text}{layers[i]}").join("")
}

test "rows need the same white space before each layer, and any after the last" (
  spaces: [Space; 3],
  other: Space,
  ending: Space,
) {
  row = each(0..3)
  layer = each(0..3)
  var rows = List.filled(3, spaced(["#.", ".#", "##"], spaces)), changed = spaces
  changed[layer] = other
  rows[row] = spaced([".#", "##", ".."], changed) + ending.text
  text = "solid A\n###\nsolid B\n{rows.join("\n")}"

  used = List.filled_by(3, i => if i == row { changed } else { spaces })
  for i, gaps in used {
    is_well_parted = gaps[1..].all(gap => gap.may_part_layers)
    if is_well_parted and gaps == used[0] { continue }
    advice = if is_well_parted { "must line up" } else { "only spaces and tabs" }
    expect parse(text) fails mistake
      and mistake.line_number == 4 + i
      and mistake.problem.message().contains(advice)
    return
  }

  expect parse(text).solids[1].size() == 11
}

type Side = Int where 2 <= it <= 5

test "a block with spaces within its layers, and others between them, is never accepted" (
  layers: Side,
  width: Side,
  within: Space,
  between: Space,
) {
  if within == between { return }
  layer = List.filled(width, Text("#")).join(within.text)
  row = List.filled(layers, layer).join(between.text)
  expect parse("solid A\n{row}\n{row}\n") fails Mistake { line_number: 2, .. }
}

test "layers of one character are read just when they're evenly spaced, and wider ones always" (
  indent: Space,
  usual: Space,
  other: Space,
  is_cube: [Bool; 5],
) {
  width = each(1, 2)
  var spaces = List.filled(is_cube.size, usual)
  spaces[0] = indent
  spaces[each(1..5)] = other
  full = "#".repeat(width)
  first = is_cube.map(has_cube => if has_cube { full } else { ".".repeat(width) })
  rows = [spaced(first.map(layer => layer[..]), spaces), spaced([full[..]; 5], spaces)]
  text = "solid A\n// Layers\n\n{rows.join("\t\n")}"

  if (width == 1 and other != usual) or not (usual.may_part_layers and other.may_part_layers) {
    expect parse(text) fails Mistake { line_number: 4, .. }
  } else {
    places = parse(text).solids[0].places
    expect places.count(at => at.row == 1) == 5 * width
    expect places.all(at => at.layer < 5 and at.column < width)
  }
}

// Draws the places in a box of 7 by 7 by 7, with this many empty layers, rows and columns first.
fn boxed(places: [Place], margin: Place) -> Text {
  moved = Set.of(
    places.map(at => place(at.layer + margin.layer, at.row + margin.row, at.column + margin.column))
  )

  var text = ""
  for row in 0..7 {
    for layer in 0..7 {
      for column in 0..7 {
        text.add(if moved.has(place(layer, row, column)) { "#" } else { "." })
      }

      text.add(if layer < 6 { " " } else { "\n" })
    }
  }

  text
}

test "a file is refused just when a solid is an earlier one, moved, rotated or mirrored" (
  seed: u64,
  side: Side,
  size: u8,
) {
  var rng = random.new(seed)
  var box = List.filled_by(side.pow(3), i => place(i / side / side, i / side % side, i % side))
  rng.shuffle(edit box)
  count = 2 + Int(size) % min(box.size - 2, 63)

  // The solids differ in two cubes at most, so they're often alike, or nearly so.
  var text = "", drawn = List<List<Place>>()
  for number in 0..4 {
    var cubes = copy box[..count + 1]
    _ = cubes.remove(rng.below(min(cubes.size, 5)))
    poses = model.poses(cubes)
    drawn.push(poses[rng.below(poses.size)])
    text.add(
      "solid S{number}\n{boxed(drawn[number], place(rng.below(3), rng.below(3), rng.below(3)))}"
    )

    if drawn[..number].find_where(earlier => poses.has(earlier)) is some(earlier) {
      expect parse(text) fails mistake
        and mistake.line_number == 8 * number + 1
        and mistake.problem.message().contains("same shape as S{earlier},")
      return
    }

    expect parse(text).solids.size == number + 1
  }
}

test "a file from a Windows editor reads the same" {
  expect parse("\u{feff}solid A\r\n##\t#.\r\n") == parse("solid A\n## #.")
}

test "a lone carriage return doesn't end a heading or a comment, so the row after it is lost" {
  expect parse("solid A\r###\n##.").solids
    == [Solid { name: "A\r###", places: [place(0, 0, 0), place(0, 0, 1)] }]
  expect parse("solid A\n// top\r###\n##.") == parse("solid A\n##.")
}

test "a row with several mistakes is refused for the first kind that's looked for" {
  full = "solid A\n{"#".repeat(63)}\n"
  expect parse("{full}\n#\r#x") fails Mistake { line_number: 4, problem: :unknown_symbol }
  expect parse("{full}\n#\r#") fails Mistake { line_number: 4, problem: :odd_separator }
  expect parse("{full}\n ##") fails Mistake { line_number: 4, problem: :split_drawing }
  expect parse("{full} ##") fails Mistake { line_number: 3, problem: :uneven_rows }
  expect parse("{full} {"#".repeat(63)}") fails Mistake { line_number: 3, problem: :shifted_row }
  expect parse("solid A\n#  {"# ".repeat(64)}") fails Mistake {
    line_number: 2,
    problem: :spaced_cubes,
  }
}

test "a solid has from 2 to 64 cubes" {
  expect parse("solid A\n##").solids[0].size() == 2
  expect parse("solid A\n" + "########\n".repeat(8)).solids[0].size() == 64
  expect parse("\nsolid A\n.#") fails Mistake { line_number: 2, problem: :too_few_cubes }
  expect parse("solid A\nsolid B\n##") fails Mistake { line_number: 1, problem: :too_few_cubes }
  expect parse("solid A\n" + "#####\n".repeat(13)) fails Mistake {
    line_number: 14,
    problem: :too_many_cubes,
  }
}

test "a mistake is reported with its line" {
  expect parse("// nothing\n") fails Mistake { line_number: 1, problem: :no_solids }
  expect parse("\n##") fails Mistake { line_number: 2, problem: :no_heading }
  expect parse("solid \n##") fails Mistake { line_number: 1, problem: :no_name }
  expect parse("solid A\n##\nsolid A\n##") fails Mistake { line_number: 3, problem: :repeated_name }
  expect parse("solid A\n#x") fails Mistake { line_number: 2, problem: :unknown_symbol }
  expect parse("solid A\n## ##\n##") fails Mistake { line_number: 3, problem: :uneven_rows }
  expect parse("solid A\n## #") fails Mistake { line_number: 2, problem: :uneven_rows }
  expect parse("solid A\n##\n\n##") fails Mistake { line_number: 4, problem: :split_drawing }
}

test "a damaged file is read or refused, without a panic" (position: u8, new_byte: u8?) {
  var input = copy "// Shapes\nsolid A\n## #.\n## ..\n\nsolid B\n###\n".bytes
  index = Int(position) % input.size
  if new_byte is some(byte) { input[index] = byte } else { input.truncate(index) }
  _ = parse(input.utf8_lossy()) catch mistake {
    expect 1 <= mistake.line_number <= 8
    return
  }
}
