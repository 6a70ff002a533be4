// A slow and plain version of the searches. It works on coordinates, and calls none of their code.
import ./solid { Place, Solid }

pub fn touch(a: Place, b: Place) -> Bool {
  (a.layer - b.layer).abs() + (a.row - b.row).abs() + (a.column - b.column).abs() == 1
}

fn color(place: Place) -> Int { (place.layer + place.row + place.column) % 2 }

pub fn is_one_piece(places: [Place]) -> Bool {
  var reached = copy places.first_items(1), at = 0
  while at < reached.size {
    for place in places {
      if touch(place, reached[at]) and not reached.has(place) { reached.push(place) }
    }

    at += 1
  }

  reached.size == places.size
}

// Tells whether a careful folder would see that the path can't be finished.
pub fn is_plainly_lost(solid: Solid, path: [Place]) -> Bool {
  head = path[path.size - 1]
  free = solid.places.filter(place => not path.has(place))
  last_color = (color(head) + free.size) % 2
  dead_ends = free.filter(place => (free + [head]).count(other => touch(place, other)) < 2)

  free.count(place => color(place) == color(head)) != free.size / 2
    or not is_one_piece(solid.places)
    or not is_one_piece(free)
    or dead_ends.size > 1
    or dead_ends.any(place => color(place) != last_color)
}
