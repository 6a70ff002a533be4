// What can be wrong with the guide's file, and how it's put to the guide.

pub type Problem =
  | no_solids
  | no_heading
  | no_name
  | repeated_name
  | repeated_shape(earlier_name: Text)
  | unknown_symbol
  | odd_separator
  | uneven_rows
  | shifted_row
  | spaced_cubes
  | split_drawing
  | split_by_comment
  | too_few_cubes
  | too_many_cubes
  | no_chain_name
  | repeated_chain_name
  | repeated_chain(earlier_name: Text)
  | unknown_word
  | wrong_number
  | wrong_chain_length
  | misplaced_ends

pub fn Problem.message(self) -> Text {
  match self {
    :no_solids => "there are no solids: begin one with a line such as `solid Cube`"
    :no_heading => "a drawing needs a line such as `solid Cube` above it"
    :no_name => "a solid needs a name, as in `solid Cube`"
    :repeated_name => "an earlier solid has the same name"
    :repeated_shape(earlier_name) =>
      "this solid has the same shape as {earlier_name}, once it's moved, rotated or mirrored"
    :unknown_symbol => "draw a cube as # and a gap as a period"
    :odd_separator => "put only spaces and tabs between layers, and end each row with a line feed"
    :uneven_rows => "every row of a solid needs the same number of layers, all of one width"
    :shifted_row =>
      "a solid's rows must line up, with the same spaces and tabs, and a period for each gap"
    :spaced_cubes =>
      "leave no spaces within a layer, or if each is one cube wide, space the layers evenly"
    :split_drawing => "draw a solid's layers side by side, with no blank line between its rows"
    :split_by_comment => "draw a solid's layers side by side, with no comment between its rows"
    :too_few_cubes => "a solid needs at least 2 cubes"
    :too_many_cubes => "a solid can have at most 64 cubes"
    :no_chain_name => "a chain needs a name, as in `chain Red`"
    :repeated_chain_name => "an earlier chain has the same name"
    :repeated_chain(earlier_name) =>
      "this chain is the same as {earlier_name}, one way round or the other"
    :unknown_word => "each cube of a chain is `end`, `straight` or `elbow`"
    :wrong_number => "a number in a chain has to be that of the next cube, counting from 1"
    :wrong_chain_length => "a chain needs from 2 to 64 cubes"
    :misplaced_ends => "a chain needs `end` first, last and nowhere else"
  }
}

pub data Mistake { line_number: Int, problem: Problem }
