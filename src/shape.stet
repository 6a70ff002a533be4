// A solid's shape, which stays the same however the solid is moved, rotated or mirrored.
import ./solid { Place, Solid }
import ./symmetry { Axis, Motion, coordinate, motion_count }

// A solid's places in order, once it's been rotated or mirrored and slid against the origin.
type Pose = List<Place>

// The first of a solid's poses, in the order of `comes_before`. It stands for them all.
pub type Shape = Pose

// One of the grid's rotations and mirrorings, and then a slide, lays `a` exactly on `b`.
pub spec fn are_alike(a: [Place], b: [Place]) -> Bool {
  opaque
  any motion: Motion {
    any slide: Slide { lays_on(motion, slide, a, b) }
  }
}

spec data Slide { layers: Int, rows: Int, columns: Int }

spec fn lays_on(motion: Motion, slide: Slide, a: [Place], b: [Place]) -> Bool {
  (every from in a {
    any to in b { takes(motion, slide, from, to) }
  })
    and every to in b {
      any from in a { takes(motion, slide, from, to) }
    }
}

spec fn takes(motion: Motion, slide: Slide, from: Place, to: Place) -> Bool {
  opaque
  to.layer == motion.along(0, from) + slide.layers
    and to.row == motion.along(1, from) + slide.rows
    and to.column == motion.along(2, from) + slide.columns
}

// Two solids get the same shape just when they're alike, as `tells_apart` shows.
pub fn of(solid: Solid) -> Shape {
  claim is_shape_of(result, solid)

  // Making all 48 poses would take longer than the survey of a solid that can't be filled. Their
  // totals are quick to work out, and usually rule out all but one or two.
  totals = totals_of_poses(solid)
  least = totals.min() else panic("there are motions")
  var poses = List<Pose>()
  for number in 0..motion_count {
    invariant every pose in poses {
      has_totals(pose, least) and any motion: Motion { is_pose_after(pose, motion, solid) }
    }

    invariant every i in 0..number {
      if totals[i] == least {
        any pose in poses { is_pose_after(pose, Motion.numbered(i), solid) }
      }
    }

    if totals[number] == least { poses.push(pose_after(Motion.numbered(number), solid)) }
  }

  first = poses.min() else panic("some pose has the least totals")
  prove every pose: Pose {
    every motion: Motion {
      if is_pose_after(pose, motion, solid) { not comes_before(pose, first) }
    }
  } by {
    prove has_totals(pose, totals[motion.number()])
    prove every other in poses {
      if is_pose_after(other, motion, solid) { other == pose }
    } by {
      only_pose(motion, solid, pose, other)
    }
  }

  first
}

pub spec fn is_shape_of(shape: Shape, solid: Solid) -> Bool {
  opaque
  (any motion: Motion { is_pose_after(shape, motion, solid) }) and every pose: Pose {
    every motion: Motion {
      if is_pose_after(pose, motion, solid) { not comes_before(pose, shape) }
    }
  }
}

spec fn comes_before(a: Pose, b: Pose) -> Bool {
  (total(a, 0), total(a, 1), total(a, 2), a) < (total(b, 0), total(b, 1), total(b, 2), b)
}

// The sums of a pose's layers, rows and columns.
type Totals = (Int, Int, Int)

spec fn total(places: [Place], axis: Axis) -> Int { places.sum(place => coordinate(place, axis)) }

spec fn has_totals(pose: [Place], totals: Totals) -> Bool {
  totals.0 == total(pose, 0) and totals.1 == total(pose, 1) and totals.2 == total(pose, 2)
}

// Returns the totals of each motion's pose, without making it.
fn totals_of_poses(solid: Solid) -> List<Totals> {
  claim result.size == motion_count
  claim every number in 0..motion_count {
    every pose: Pose {
      if is_pose_after(pose, Motion.numbered(number), solid) { has_totals(pose, result[number]) }
    }
  } by {
    adds_up(Motion.numbered(number), solid, pose, 0)
    adds_up(Motion.numbered(number), solid, pose, 1)
    adds_up(Motion.numbered(number), solid, pose, 2)
  }

  ends = [from_ends(solid, 0), from_ends(solid, 1), from_ends(solid, 2)]
  List.filled_by(motion_count, number => {
    Motion { order, is_reversed } = Motion.numbered(number)
    (
      ends[order[0]][Int(is_reversed[0])],
      ends[order[1]][Int(is_reversed[1])],
      ends[order[2]][Int(is_reversed[2])],
    )
  })
}

// Adds up how far the cubes are from the solid's low end along the axis, and from its high end.
fn from_ends(solid: Solid, axis: Axis) -> [Int; 2] {
  claim result[0] == total_from_end(solid.places, axis, false)
  claim result[1] == total_from_end(solid.places, axis, true)

  along = solid.places.map(place => Int(coordinate(place, axis)))
  low = along.min() else panic("a solid has cubes")
  high = along.max() else panic("a solid has cubes")
  [along.sum(at => at - low), along.sum(at => high - at)]
}

spec fn total_from_end(places: [Place], axis: Axis, is_reversed: Bool) -> Int {
  opaque
  along = places.map(place => Int(coordinate(place, axis)))
  low = along.min() else 0
  high = along.max() else 0
  if is_reversed { along.sum(at => high - at) } else { along.sum(at => at - low) }
}

fn pose_after(motion: Motion, solid: Solid) -> Pose {
  claim is_pose_after(result, motion, solid)

  points = motion.apply(solid.places)
  moved = points.map(point => Place { layer: point[0], row: point[1], column: point[2] })
  spec slide = Slide {
    layers: moved[0].layer - motion.along(0, solid.places[0]),
    rows: moved[0].row - motion.along(1, solid.places[0]),
    columns: moved[0].column - motion.along(2, solid.places[0]),
  }

  prove motion.gives(points, solid.places, 0)
    and motion.gives(points, solid.places, 1)
    and motion.gives(points, solid.places, 2)
  prove every i, from in solid.places { takes(motion, slide, from, moved[i]) }
  prove every j in 0..moved.size {
    every i in 0..j { moved[i] != moved[j] }
  }

  pose = moved.sorted()
  prove lays_on(motion, slide, solid.places, pose)
  prove pose.strictly_sorted((a, b) => a < b)
  pose
}

spec fn is_pose_after(pose: [Place], motion: Motion, solid: Solid) -> Bool {
  opaque
  is_settled(pose) and any slide: Slide { lays_on(motion, slide, solid.places, pose) }
}

spec fn is_settled(pose: [Place]) -> Bool {
  opaque
  pose.strictly_sorted((a, b) => a < b)
    and (any place in pose { place.layer == 0 })
    and (any place in pose { place.row == 0 })
    and any place in pose { place.column == 0 }
}

pub proof fn tells_apart(a: Solid, shape_of_a: Shape, b: Solid, shape_of_b: Shape) {
  require is_shape_of(shape_of_a, a), is_shape_of(shape_of_b, b)
  claim (shape_of_a == shape_of_b) == are_alike(a.places, b.places)

  unfold is_shape_of(shape_of_a, a)
  unfold is_shape_of(shape_of_b, b)

  // Solids that share a pose are alike.
  goes_both_ways(b.places, shape_of_b)
  carries_over(a.places, shape_of_b, b.places)

  // If they're alike, each one's shape is a pose of the other, so neither comes first.
  goes_both_ways(a.places, b.places)
  carries_over(a.places, b.places, shape_of_b)
  carries_over(b.places, a.places, shape_of_a)
  poses_are_alike(b, shape_of_a)
  poses_are_alike(a, shape_of_b)
}

proof fn poses_are_alike(solid: Solid, pose: Pose) {
  claim (any motion: Motion { is_pose_after(pose, motion, solid) })
    == (is_settled(pose) and are_alike(solid.places, pose))
}

proof fn adds_up(motion: Motion, solid: Solid, pose: Pose, axis: Axis) {
  require is_pose_after(pose, motion, solid)
  claim total(pose, axis)
    == total_from_end(solid.places, motion.order[axis], motion.is_reversed[axis])

  prove every slide: Slide {
    if lays_on(motion, slide, solid.places, pose) {
      total(pose, axis)
        == total_from_end(solid.places, motion.order[axis], motion.is_reversed[axis])
    }
  } by {
    unfold is_settled(pose)
    spec distance = [slide.layers, slide.rows, slide.columns][axis]
    spec along = solid.places.map(place => Int(coordinate(place, motion.order[axis])))
    prove every from in solid.places { motion.along(axis, from) + distance >= 0 }
    prove any from in solid.places { motion.along(axis, from) + distance == 0 }
    prove distance
      == if motion.is_reversed[axis] { along.max() else 0 } else { -(along.min() else 0) }
    prove solid.places.all_distinct(x => x)
    prove pose.all_distinct(x => x)
    same_total(motion, slide, solid.places, pose, axis)
  }
}

proof fn same_total(motion: Motion, slide: Slide, a: [Place], b: [Place], axis: Axis) {
  require lays_on(motion, slide, a, b), a.all_distinct(x => x), b.all_distinct(x => x)
  decreases a.size
  claim total(b, axis)
    == a.sum(from => motion.along(axis, from) + [slide.layers, slide.rows, slide.columns][axis])

  if a.last() is some(from) and b.find_where(to => takes(motion, slide, from, to)) is some(at) {
    prove every i in 0..a.size - 1 { not takes(motion, slide, a[i], b[at]) }

    same_total(motion, slide, a[..a.size - 1], b.without(at), axis)
  }
}

// Both lie against the origin, so they've been slid just as far.
proof fn only_pose(motion: Motion, solid: Solid, a: Pose, b: Pose) {
  require is_pose_after(a, motion, solid), is_pose_after(b, motion, solid)
  claim a == b

  prove every one: Slide {
    every other: Slide {
      if lays_on(motion, one, solid.places, a) and lays_on(motion, other, solid.places, b) {
        a == b
      }
    }
  } by {
    slid_least(motion, one, other, solid.places, a, b)
    slid_least(motion, other, one, solid.places, b, a)
    same_members_sorted(a, b, (x, y) => x < y)
  }
}

proof fn slid_least(
  motion: Motion,
  one: Slide,
  other: Slide,
  places: [Place],
  a: [Place],
  b: [Place],
) {
  require lays_on(motion, one, places, a), lays_on(motion, other, places, b), is_settled(a)
  claim one.layers <= other.layers and one.rows <= other.rows and one.columns <= other.columns

  unfold is_settled(a)
}

proof fn goes_both_ways(a: [Place], b: [Place]) {
  claim if are_alike(a, b) { are_alike(b, a) }

  prove every motion: Motion {
    every slide: Slide {
      if lays_on(motion, slide, a, b) { are_alike(b, a) }
    }
  } by {
    spec back = motion.inverse()
    spec slide_back = Slide {
      layers: -slide.along(back, 0),
      rows: -slide.along(back, 1),
      columns: -slide.along(back, 2),
    }

    prove every from: Place {
      every to: Place {
        if takes(motion, slide, from, to) { takes(back, slide_back, to, from) }
      }
    }

    prove lays_on(back, slide_back, b, a)
  }
}

proof fn carries_over(a: [Place], b: [Place], c: [Place]) {
  claim if are_alike(a, b) and are_alike(b, c) { are_alike(a, c) }

  prove every first: Motion {
    every one: Slide {
      every second: Motion {
        every other: Slide {
          if lays_on(first, one, a, b) and lays_on(second, other, b, c) { are_alike(a, c) }
        }
      }
    }
  } by {
    spec both = combined(first, second)
    spec slide = Slide {
      layers: one.along(second, 0) + other.layers,
      rows: one.along(second, 1) + other.rows,
      columns: one.along(second, 2) + other.columns,
    }

    prove every from: Place {
      every via: Place {
        every to: Place {
          if takes(first, one, from, via) and takes(second, other, via, to) {
            takes(both, slide, from, to)
          }
        }
      }
    }

    prove lays_on(both, slide, a, c)
  }
}

spec fn combined(first: Motion, second: Motion) -> Motion {
  (x, y, z) = (second.order[0], second.order[1], second.order[2])
  Motion {
    order: [first.order[x], first.order[y], first.order[z]],
    is_reversed: [
      first.is_reversed[x] != second.is_reversed[0],
      first.is_reversed[y] != second.is_reversed[1],
      first.is_reversed[z] != second.is_reversed[2],
    ],
  }
}

spec fn Slide.along(self, motion: Motion, axis: Axis) -> Int {
  distance = [@layers, @rows, @columns][motion.order[axis]]
  if motion.is_reversed[axis] { -distance } else { distance }
}
