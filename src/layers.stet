// Draws a folding a layer at a time, as seen from above.
import ./folding { Folding }
import ./page { page_width }
import ./solid { Place }

const gutter = "    "

// A cube takes two characters for its number, one for an arrow and two more for the cord.
const cube_width = 5

pub const key = """
  Seen from above, bottom layer first. Lines show the cord within a layer.
  After a cube marked ^ it goes up a layer, and after one marked v it goes down.
  """

// Puts the layers side by side, and shares them evenly among bands if they don't fit across a page.
pub fn draw(folding: Folding) -> Text {
  path = against_origin(folding.path)
  size = Place {
    layer: highest(path, place => place.layer) + 1,
    row: highest(path, place => place.row) + 1,
    column: highest(path, place => place.column) + 1,
  }

  width = max(cube_width * size.column - 2, title(size.layer - 1).size)
  panels = List.filled_by(size.layer, layer => draw_layer(path, size, layer))
  most_abreast = max((page_width + gutter.size) / (width + gutter.size), 1)
  band_count = panels.size.ceil_div(most_abreast)

  var bands = List<Text>()
  for band in panels.chunks(panels.size.ceil_div(band_count)) {
    lines =
      List.filled_by(band[0].size, i => band.map(panel => panel[i].pad_end(width)).join(gutter))
    bands.push(lines.map(line => "{line.trim_end()}\n").join(""))
  }

  bands.join("\n")
}

fn title(layer: Int) -> Text { "Layer {layer + 1}" }

fn draw_layer(path: [Place], size: Place, layer: Size) -> List<Text> {
  var lines: List<Text> = [title(layer)]
  for row in 0..size.row {
    var cubes = "", cords = ""
    for column in 0..size.column {
      place = Place { layer, row, column }
      cubes.add(draw_cube(path, place))
      cords.add(
        if are_threaded(path, place, Place { ..place, row: row + 1 }) { " |   " } else { "     " }
      )
    }

    lines.push(cubes.trim_end())
    if row + 1 < size.row { lines.push(cords.trim_end()) }
  }

  lines
}

// Draws a cube's number, and the cord to its right.
fn draw_cube(path: [Place], place: Place) -> Text {
  index = path.find(place) else return " .   "
  arrow = match path.get(index + 1) {
    some(next) if next.layer > place.layer => "^"
    some(next) if next.layer < place.layer => "v"
    else => ""
  }

  cord: u8 = if are_threaded(path, place, Place { ..place, column: place.column + 1 }) {
    '-'
  } else {
    ' '
  }

  ("{index + 1}".pad_start(2) + arrow).pad_end(cube_width, cord)
}

fn are_threaded(path: [Place], a: Place, b: Place) -> Bool {
  path.find(a) is some(i) and path.find(b) is some(j) and (i - j).abs() == 1
}

// Drops the empty layers, rows and columns that were drawn before the solid.
fn against_origin(path: [Place]) -> List<Place> {
  layer = lowest(path, place => place.layer)
  row = lowest(path, place => place.row)
  column = lowest(path, place => place.column)
  path.map(place => {
    Place { layer: place.layer - layer, row: place.row - row, column: place.column - column }
  })
}

fn lowest(path: [Place], coordinate: fn(Place) -> Size) -> Size {
  path.map(coordinate).min() else panic("a folding has cubes")
}

fn highest(path: [Place], coordinate: fn(Place) -> Size) -> Size {
  path.map(coordinate).max() else panic("a folding has cubes")
}
