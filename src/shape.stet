// A solid's shape, which stays the same however the solid is moved, rotated or mirrored.
import ./solid { Place, Solid }
import ./symmetry { Motion }

// One of the grid's rotations and mirrorings, and then a slide, lays `a` exactly on `b`.
pub spec fn are_alike(a: Solid, b: Solid) -> Bool {
  opaque
  any motion: Motion {
    any slide: Slide { lays_on(motion, slide, a.places, b.places) }
  }
}

spec data Slide { layers: Int, rows: Int, columns: Int }

spec fn lays_on(motion: Motion, slide: Slide, a: [Place], b: [Place]) -> Bool {
  (every from in a {
    any to in b { takes(motion, slide, from, to) }
  })
    and every to in b {
      any from in a { takes(motion, slide, from, to) }
    }
}

spec fn takes(motion: Motion, slide: Slide, from: Place, to: Place) -> Bool {
  to.layer == motion.along(0, from) + slide.layers
    and to.row == motion.along(1, from) + slide.rows
    and to.column == motion.along(2, from) + slide.columns
}
