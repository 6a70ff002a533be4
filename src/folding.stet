// A chain that's folded into a solid. The searches work on bits, and only propose a path. This
// module checks it on plain coordinates, and is the only place where a Folding can be made.
import ./chain { Chain, Joint }
import ./solid { Place, Solid, has_no_repeats }

// path[i] is where cube i of the chain lies.
pub type Folding {
  pub readonly solid: Solid,
  pub readonly chain: Chain,
  pub readonly path: List<Place>,
}
  claim @path.size == @solid.places.size and @path.size == @chain.joints.size + 2

  // Every place is filled, no cube sticks out, and no two cubes are in the same place.
  claim every place in @solid.places { @path.has(place) }
  claim every place in @path { @solid.places.has(place) }
  claim every i in 0..@path.size {
    every j in 0..i { @path[i] != @path[j] }
  }

  // Each cube is face to face with the next, and each joint is as the chain has it.
  claim every i in 1..@path.size { is_face_to_face(@path[i - 1], @path[i]) }
  claim every i in 0..@chain.joints.size { is_made_by(@chain.joints[i], @path[i], @path[i + 2]) }

pub spec fn can_be_filled(solid: Solid) -> Bool {
  opaque
  any path: List<Place> { fills(path, solid) }
}

// The path goes through each of the solid's places once, from face to face.
pub spec fn fills(path: [Place], solid: Solid) -> Bool {
  path.size == solid.places.size
    and (every place in solid.places { path.has(place) })
    and (every place in path { solid.places.has(place) })
    and (every i in 0..path.size {
      every j in 0..i { path[i] != path[j] }
    })
    and (every i in 1..path.size { is_face_to_face(path[i - 1], path[i]) })
}

pub spec fn is_face_to_face(a: Place, b: Place) -> Bool {
  axes_apart(a, b) == 1
    and -1 <= a.layer - b.layer <= 1
    and -1 <= a.row - b.row <= 1
    and -1 <= a.column - b.column <= 1
}

// The cubes on either side of a straight one are in a line, and those of an elbow are diagonal.
spec fn is_made_by(joint: Joint, before: Place, after: Place) -> Bool {
  match joint {
    :straight => axes_apart(before, after) == 1
    :elbow => axes_apart(before, after) == 2
  }
}

spec fn axes_apart(a: Place, b: Place) -> Int {
  Int(a.layer != b.layer) + Int(a.row != b.row) + Int(a.column != b.column)
}

// Returns the chain that lies along the path, or none if the path doesn't fill the solid.
pub fn Folding.along(solid: Solid, path: [Place]) -> Folding? {
  claim if result is some(folding) { folding.solid == solid and folding.path == path }
  claim (result is not none) == fills(path, solid)

  if path.size != solid.places.size { return none }
  if not solid.places.all(place => path.has(place)) { return none }
  if not path.all(place => solid.places.has(place)) { return none }
  if not has_no_repeats(path) { return none }
  if not every i in 1..path.size { touches(path[i - 1], path[i]) } { return none }

  joints = List.filled_by(path.size - 2, i => joint_at(path[i], path[i + 1], path[i + 2]))
  Folding { solid, chain: Chain { joints }, path }
}

fn touches(a: Place, b: Place) -> Bool {
  claim result == is_face_to_face(a, b)

  (a.layer - b.layer).abs() + (a.row - b.row).abs() + (a.column - b.column).abs() == 1
}

fn joint_at(before: Place, cube: Place, after: Place) -> Joint {
  claim if is_face_to_face(before, cube) and is_face_to_face(cube, after) and before != after {
    is_made_by(result, before, after)
  }

  is_straight = before.layer + after.layer == 2 * cube.layer
    and before.row + after.row == 2 * cube.row
    and before.column + after.column == 2 * cube.column
  if is_straight { :straight } else { :elbow }
}
