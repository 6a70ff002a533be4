// A solid's shape, which stays the same however the solid is moved, rotated or mirrored.
import ./solid { Place, Solid }
import ./symmetry { Axis, Motion, motion_count }

// A solid's places in order, once it's been rotated or mirrored and slid against the origin.
type Pose = List<Place>

// Of a solid's poses, the one that stands for them all.
pub type Shape = Pose

// One of the grid's rotations and mirrorings, and then a slide, lays `a` exactly on `b`.
pub spec fn are_alike(a: [Place], b: [Place]) -> Bool {
  opaque
  any motion: Motion {
    any slide: Slide { lays_on(motion, slide, a, b) }
  }
}

spec data Slide { layers: Int, rows: Int, columns: Int }

spec fn lays_on(motion: Motion, slide: Slide, a: [Place], b: [Place]) -> Bool {
  (every from in a {
    any to in b { takes(motion, slide, from, to) }
  })
    and every to in b {
      any from in a { takes(motion, slide, from, to) }
    }
}

spec fn takes(motion: Motion, slide: Slide, from: Place, to: Place) -> Bool {
  opaque
  to.layer == motion.along(0, from) + slide.layers
    and to.row == motion.along(1, from) + slide.rows
    and to.column == motion.along(2, from) + slide.columns
}

// Two solids get the same shape just when they're alike, as `tells_apart` shows.
pub fn of(solid: Solid) -> Shape {
  claim is_shape_of(result, solid)

  poses = List.filled_by(motion_count, number => pose_after(Motion.numbered(number), solid))
  prove every pose: Pose {
    every motion: Motion {
      if is_pose_after(pose, motion, solid) { poses[motion.number()] == pose }
    }
  } by {
    only_pose(motion, solid, pose, poses[motion.number()])
  }

  poses.min() else panic("there are motions")
}

pub spec fn is_shape_of(shape: Shape, solid: Solid) -> Bool {
  opaque
  (any motion: Motion { is_pose_after(shape, motion, solid) }) and every pose: Pose {
    every motion: Motion {
      if is_pose_after(pose, motion, solid) { not pose < shape }
    }
  }
}

fn pose_after(motion: Motion, solid: Solid) -> Pose {
  claim is_pose_after(result, motion, solid)

  points = motion.apply(solid.places)
  moved = points.map(point => Place { layer: point[0], row: point[1], column: point[2] })
  spec slide = Slide {
    layers: moved[0].layer - motion.along(0, solid.places[0]),
    rows: moved[0].row - motion.along(1, solid.places[0]),
    columns: moved[0].column - motion.along(2, solid.places[0]),
  }

  prove motion.gives(points, solid.places, 0)
    and motion.gives(points, solid.places, 1)
    and motion.gives(points, solid.places, 2)
  prove every i, from in solid.places { takes(motion, slide, from, moved[i]) }
  prove every j in 0..moved.size {
    every i in 0..j { moved[i] != moved[j] }
  } by {
    keeps_apart(motion, slide, solid.places[i], solid.places[j], moved[i])
  }

  pose = moved.sorted()
  prove lays_on(motion, slide, solid.places, pose)
  prove pose.strictly_sorted((a, b) => a < b)
  prove is_settled(pose)
  pose
}

spec fn is_pose_after(pose: [Place], motion: Motion, solid: Solid) -> Bool {
  opaque
  is_settled(pose) and any slide: Slide { lays_on(motion, slide, solid.places, pose) }
}

spec fn is_settled(pose: [Place]) -> Bool {
  opaque
  pose.strictly_sorted((a, b) => a < b)
    and (any place in pose { place.layer == 0 })
    and (any place in pose { place.row == 0 })
    and any place in pose { place.column == 0 }
}

pub proof fn tells_apart(a: Solid, shape_of_a: Shape, b: Solid, shape_of_b: Shape) {
  require is_shape_of(shape_of_a, a), is_shape_of(shape_of_b, b)
  claim (shape_of_a == shape_of_b) == are_alike(a.places, b.places)

  unfold is_shape_of(shape_of_a, a)
  unfold is_shape_of(shape_of_b, b)
  poses_are_alike(a, shape_of_a)
  poses_are_alike(b, shape_of_a)
  poses_are_alike(a, shape_of_b)
  poses_are_alike(b, shape_of_b)
  goes_both_ways(a.places, b.places)
  goes_both_ways(b.places, shape_of_b)
  carries_over(a.places, shape_of_b, b.places)
  carries_over(a.places, b.places, shape_of_b)
  carries_over(b.places, a.places, shape_of_a)
}

proof fn poses_are_alike(solid: Solid, pose: Pose) {
  claim (any motion: Motion { is_pose_after(pose, motion, solid) })
    == (is_settled(pose) and are_alike(solid.places, pose))

  unfold are_alike(solid.places, pose)
  prove every motion: Motion {
    every slide: Slide {
      if is_settled(pose) and lays_on(motion, slide, solid.places, pose) {
        is_pose_after(pose, motion, solid)
      }
    }
  }
}

proof fn keeps_apart(motion: Motion, slide: Slide, a: Place, b: Place, to: Place) {
  claim if takes(motion, slide, a, to) and takes(motion, slide, b, to) { a == b }
}

// Both lie against the origin, so they've been slid just as far.
proof fn only_pose(motion: Motion, solid: Solid, a: Pose, b: Pose) {
  require is_pose_after(a, motion, solid), is_pose_after(b, motion, solid)
  claim a == b

  prove every one: Slide {
    every other: Slide {
      if lays_on(motion, one, solid.places, a) and lays_on(motion, other, solid.places, b) {
        a == b
      }
    }
  } by {
    slid_least(motion, one, other, solid.places, a, b)
    slid_least(motion, other, one, solid.places, b, a)
    prove one == other
    same_members_sorted(a, b, (x, y) => x < y)
  }
}

proof fn slid_least(
  motion: Motion,
  one: Slide,
  other: Slide,
  places: [Place],
  a: [Place],
  b: [Place],
) {
  require lays_on(motion, one, places, a), lays_on(motion, other, places, b), is_settled(a)
  claim one.layers <= other.layers and one.rows <= other.rows and one.columns <= other.columns

  unfold is_settled(a)
}

proof fn goes_both_ways(a: [Place], b: [Place]) {
  claim if are_alike(a, b) { are_alike(b, a) }

  prove every motion: Motion {
    every slide: Slide {
      if lays_on(motion, slide, a, b) { are_alike(b, a) }
    }
  } by {
    spec back = motion.inverse()
    spec slide_back = Slide {
      layers: -slide.along(back, 0),
      rows: -slide.along(back, 1),
      columns: -slide.along(back, 2),
    }

    prove every from: Place {
      every to: Place {
        if takes(motion, slide, from, to) { takes(back, slide_back, to, from) }
      }
    }

    prove lays_on(back, slide_back, b, a)
  }
}

proof fn carries_over(a: [Place], b: [Place], c: [Place]) {
  claim if are_alike(a, b) and are_alike(b, c) { are_alike(a, c) }

  prove every first: Motion {
    every one: Slide {
      every second: Motion {
        every other: Slide {
          if lays_on(first, one, a, b) and lays_on(second, other, b, c) { are_alike(a, c) }
        }
      }
    }
  } by {
    spec both = then(first, second)
    spec slide = Slide {
      layers: one.along(second, 0) + other.layers,
      rows: one.along(second, 1) + other.rows,
      columns: one.along(second, 2) + other.columns,
    }

    prove every from: Place {
      every via: Place {
        every to: Place {
          if takes(first, one, from, via) and takes(second, other, via, to) {
            takes(both, slide, from, to)
          }
        }
      }
    }

    prove lays_on(both, slide, a, c)
  }
}

spec fn then(first: Motion, second: Motion) -> Motion {
  (x, y, z) = (second.order[0], second.order[1], second.order[2])
  Motion {
    order: [first.order[x], first.order[y], first.order[z]],
    is_reversed: [
      first.is_reversed[x] != second.is_reversed[0],
      first.is_reversed[y] != second.is_reversed[1],
      first.is_reversed[z] != second.is_reversed[2],
    ],
  }
}

spec fn Slide.along(self, motion: Motion, axis: Axis) -> Int {
  distance = [@layers, @rows, @columns][motion.order[axis]]
  if motion.is_reversed[axis] { -distance } else { distance }
}
