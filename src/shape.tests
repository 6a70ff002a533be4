import ./model
import ./samples { drawn, places }

test "solids in one piece have their published numbers of shapes" {
  var shapes: List<Shape> = [places("000 001")], counts = List<Int>()
  for _ in 3..=6 {
    shapes =
      Set.of(shapes.flat_map(shape => with_another_cube(shape).map(solid => of(solid)))).keys()
    counts.push(shapes.size)
  }

  expect counts == [2, 7, 23, 112]
}

fn with_another_cube(shape: [Place]) -> List<Solid> {
  cubes = shape.map(at => Place { layer: at.layer + 1, row: at.row + 1, column: at.column + 1 })
  List
    .filled_by(343, i => Place { layer: i / 49, row: i / 7 % 7, column: i % 7 })
    .filter(place => not cubes.has(place) and cubes.any(cube => model.touch(cube, place)))
    .map(place => Solid { name: "Grown", places: cubes + [place] })
}

test "gaps inside a solid are part of its shape" {
  expect of(drawn("##.#")) == of(drawn("# . # #"))
  expect of(drawn("##.#")) != of(drawn("##..#"))

  // In each, the cubes are 5 apart.
  expect of(drawn("#....#")) != of(drawn("#....\n.....\n.....\n....#"))
}
