// A slow and plain version of the searches. It works on coordinates, and calls none of their code.
import ./chain { Chain, Joint }
import ./solid { Place, Solid }

pub fn touch(a: Place, b: Place) -> Bool {
  (a.layer - b.layer).abs() + (a.row - b.row).abs() + (a.column - b.column).abs() == 1
}

fn color(place: Place) -> Int { (place.layer + place.row + place.column) % 2 }

pub fn is_one_piece(places: [Place]) -> Bool {
  var reached = copy places.first_items(1), at = 0
  while at < reached.size {
    for place in places {
      if touch(place, reached[at]) and not reached.has(place) { reached.push(place) }
    }

    at += 1
  }

  reached.size == places.size
}

// Tells whether a careful folder would see that the path can't be finished.
pub fn is_plainly_lost(solid: Solid, path: [Place]) -> Bool {
  head = path[path.size - 1]
  free = solid.places.filter(place => not path.has(place))
  last_color = (color(head) + free.size) % 2
  dead_ends = free.filter(place => (free + [head]).count(other => touch(place, other)) < 2)

  free.count(place => color(place) == color(head)) != free.size / 2
    or not is_one_piece(solid.places)
    or not is_one_piece(free)
    or dead_ends.size > 1
    or dead_ends.any(place => color(place) != last_color)
}

type Point = (Int, Int, Int)

fn step(from: Place, to: Place) -> Point {
  (to.layer - from.layer, to.row - from.row, to.column - from.column)
}

pub fn joint_at(path: [Place], i: Int) -> Joint {
  if step(path[i - 1], path[i]) == step(path[i], path[i + 1]) { :straight } else { :elbow }
}

pub fn chain_along(path: [Place]) -> Chain {
  Chain { joints: List.filled_by(path.size - 2, i => joint_at(path, i + 1)) }
}

fn extensions(solid: Solid, path: [Place]) -> List<List<Place>> {
  solid.places
    .filter(place => not path.has(place) and (path.is_empty() or touch(path[path.size - 1], place)))
    .map(place => path + [place])
}

// Returns every path through the whole solid that begins with this one, with no pruning.
pub fn whole_paths(solid: Solid, path: [Place] = []) -> List<List<Place>> {
  if path.size == solid.places.size { return [copy path] }
  extensions(solid, path).flat_map(longer => whole_paths(solid, longer))
}

// Returns every path along which the chain fills the solid. It doesn't prune at all, so it returns
// none if there are more than `max_steps` partial paths to try.
pub fn foldings_of(solid: Solid, chain: Chain, max_steps: Int) -> List<List<Place>>? {
  places = solid.places
  numbers = List.filled_by(places.size, i => i)
  var folder = Folder {
    places,
    chain,
    neighbors: places.map(place => numbers.filter(i => touch(place, places[i]))),
    is_filled: List.filled(places.size, false),
    steps_left: max_steps,
  }

  for first in numbers { folder.fill(first) }
  if folder.steps_left < 0 { none } else { folder.foldings }
}

type Folder {
  places: List<Place>,
  chain: Chain,
  neighbors: List<List<Int>>,
  is_filled: List<Bool>,
  steps_left: Int,
  path: List<Place> = [],
  foldings: List<List<Place>> = [],
}

// Puts the next cube in the place with this number, tries all that can follow, and takes it out.
fn Folder.fill(edit self, number: Int) {
  if @steps_left < 0 { return }
  @path.push(@places[number])
  @is_filled[number] = true
  if @path.size < 3 or joint_at(@path, @path.size - 2) == @chain.joints[@path.size - 3] {
    @steps_left -= 1
    if @path.size == @places.size { @foldings.push(@path) }
    for i in 0..@neighbors[number].size {
      next = @neighbors[number][i]
      if not @is_filled[next] { @fill(next) }
    }
  }

  @is_filled[number] = false
  _ = @path.pop()
}

// Two whole paths are rotated or mirrored copies just when their cubes are the same distances
// apart.
fn shape(path: [Place]) -> List<Int> { path.flat_map(a => path.map(b => distance_squared(a, b))) }

fn distance_squared(a: Place, b: Place) -> Int {
  (layers, rows, columns) = step(a, b)
  layers * layers + rows * rows + columns * columns
}

// Counts the whole paths that are left when copies and reversals count once.
pub fn count_different(paths: [List<Place>]) -> Int {
  Set.of(paths.map(path => [shape(path), shape(path.reversed())].sorted())).size
}

// Returns each way to move the solid onto itself that keeps all of its distances, as the places to
// which its places go. It tries every place for each cube in turn.
pub fn motions(solid: Solid, moved: [Place] = []) -> List<List<Place>> {
  next = solid.places.get(moved.size) else return [copy moved]
  solid.places
    .filter(place => every i in 0..moved.size {
      distance_squared(moved[i], place) == distance_squared(solid.places[i], next)
    })
    .flat_map(place => motions(solid, moved + [place]))
}

// Adds each wrong turn that follows this path, a cube at a time, and tells whether a folding does.
fn find_wrong_turns(
  solid: Solid,
  chain: Chain,
  path: [Place],
  edit wrong: List<List<Place>>,
) -> Bool {
  if path.size == solid.places.size { return true }

  ends_a_turn = path.size == 1 or (path.size > 1 and chain.joints[path.size - 2] is :elbow)
  var has_folding = false
  if not (ends_a_turn and is_plainly_lost(solid, path)) {
    for longer in extensions(solid, path) {
      if longer.size > 2 and joint_at(longer, path.size - 1) != chain.joints[path.size - 2] {
        continue
      }

      if find_wrong_turns(solid, chain, longer, edit wrong) { has_folding = true }
    }
  }

  if ends_a_turn and not has_folding { wrong.push(copy path) }
  has_folding
}

// Counts the wrong turns from both ends, with all of a turn's copies as one.
pub fn count_wrong_turns(solid: Solid, chain: Chain) -> Int {
  all_motions = motions(solid)
  var different = Set<(Chain, List<Int>)>()
  for held in [chain, Chain { joints: chain.joints.reversed() }] {
    var wrong = List<List<Place>>()
    _ = find_wrong_turns(solid, held, [], edit wrong)
    for path in wrong {
      copies = all_motions.map(moved => path.filter_map(place => moved.find(place)))
      different.add((held, copies.sorted()[0]))
    }
  }

  different.size
}

// Returns every way that the places can lie against the origin. It mirrors them and turns them a
// quarter at a time, until that gives nothing new.
pub fn poses(places: [Place]) -> List<List<Place>> {
  var found: List<List<Place>> = [settled(places.map(at => (at.layer, at.row, at.column)))]
  var done = 0
  while done < found.size {
    pose = found[done]
    found.push_unique(settled(pose.map(at => (at.layer, at.row, -at.column))))
    found.push_unique(settled(pose.map(at => (at.layer, at.column, -at.row))))
    found.push_unique(settled(pose.map(at => (at.row, -at.layer, at.column))))
    done += 1
  }

  found
}

fn settled(points: [Point]) -> List<Place> {
  layer = points.map(point => point.0).sorted()[0]
  row = points.map(point => point.1).sorted()[0]
  column = points.map(point => point.2).sorted()[0]
  points.sorted()
    .map(point => Place { layer: point.0 - layer, row: point.1 - row, column: point.2 - column })
}
