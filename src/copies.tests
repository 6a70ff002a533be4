import ./model
import ./samples { block, drawn }

fn is_picked(copies: Copies, path: [Cell]) -> Bool {
  var left = copies.every_symmetry()
  for cell in path { left = copies.left_after(left, cell) else return false }
  copies.is_counted(path, true)
}

test "of all the paths through a solid, one of each shape is picked" {
  solid = each(block(2, 2, 2), block(2, 2, 3), block(1, 4, 4), drawn("### .#.\n### .#."))
  copies = Copies.new(Board.new(solid))
  paths = model.whole_paths(solid)
  picked = paths.filter(
    path => is_picked(copies, path.filter_map(place => Cell(try solid.places.find(place))))
  )
  expect picked.size == model.count_different(picked) == model.count_different(paths)
}
