// Judges whether a partial path can be finished, or whether a whole solid has any path through it,
// with tests that are far stronger than the board's. They only decide which searches are worth
// making. It's the board's tests that define a step or a wrong turn, and that can show that no
// chain fills a solid.
//
// A finished path *links* each cell to the one before it and the one after. This doesn't look for
// those links in the path's order. It starts wherever there's least choice, and so soon comes upon
// trouble that a walk from the head would only meet after thousands of steps.
import ./board { Board, Cell, Cells, has, only }
import ./paths { can_finish, is_viable }
import ./solid { max_cubes }

// Returns true only if no path from `head` fills the free cells. Each guess uses up one of
// `patience`, and if that runs out, it returns false whether there's a path or not.
pub fn is_hopeless(board: Board, head: Cell, free: Cells, edit patience: Int) -> Bool {
  if free == 0 { return false }
  var ends = possible_ends(board, head, free)
  while ends != 0 {
    var draft = Draft.new(board, head, ends.trailing_zeros(), free)
    if draft.may_work(edit patience) { return false }
    ends &= ends - 1
  }

  true
}

pub type Prospect = fillable | hopeless | unclear

// Looks for a path through the whole solid. Each pair of ends has its own `patience`, since one is
// often far harder to settle than the rest.
pub fn prospect_of(board: Board, patience: Size) -> Prospect {
  var prospect = Prospect.hopeless
  for first in 0..board.solid.size() {
    if not board.is_open_start(first) { continue }
    free = board.all & ~only(first)
    ends = possible_ends(board, first, free)
    for last in first + 1..board.solid.size() {
      if not has(ends, last) { continue }
      var draft = Draft.new(board, first, last, free), left: Int = patience
      if not draft.may_work(edit left) { continue }
      if left > 0 { return :fillable }
      prospect = :unclear
    }
  }

  prospect
}

// Returns where the last cube could go, as far as parity, dead ends and cut-off spaces show.
fn possible_ends(board: Board, head: Cell, free: Cells) -> Cells {
  claim if free != 0 and is_viable(board.solid, head, free) {
    can_finish(board.solid, head, free, result)
  }

  color = board.ends_after(head, free.count_ones())
  proof paths.ends_in_a_free_cell(board.solid, head, free, color, free)
  if board.is_open(free, head, board.all, free & color) { free & color } else { 0 }
}

// Some of a path's links. They make separate pieces, and a cell with no link is a piece too. The
// head and the last cell start as one piece, so the pieces have to be joined into a single ring.
type Draft {
  dark: Cells,
  choices: [Cells; max_cubes] = [0; max_cubes],  // the cells that each may still be linked to
  far_ends: [u8; max_cubes] = [0; max_cubes],    // for each end of a piece, its other end
  lacking: Cells,                                // the cells that need another link
  lacking_two: Cells,
  changed: Cells,  // the cells whose choices haven't been looked at since they changed
}

fn Draft.new(board: Board, head: Cell, last: Cell, free: Cells) -> Draft {
  cells = free | only(head)
  var draft = Draft {
    dark: board.dark,
    lacking: cells,
    lacking_two: free & ~only(last),
    changed: cells,
  }

  for cell in 0..board.solid.size() {
    if has(cells, cell) { draft.choices[cell] = board.beside(cell) & cells }
    draft.far_ends[cell] = u8(cell)
  }

  draft.make_piece(head, last)
  draft
}

fn Draft.may_work(edit self, edit patience: Int) -> Bool {
  loop {
    if patience <= 0 { return true }
    patience -= 1
    if not @make_forced_links() or not @has_enough_links() { return false }
    if @lacking == 0 { return true }

    cell = @most_hemmed_in()
    other: Cell = @choices[cell].trailing_zeros()
    var guess = copy self
    guess.link(cell, other)
    if guess.may_work(edit patience) { return true }
    @rule_out(cell, other)
  }
}

// Returns false if that leaves a cell with too few choices.
fn Draft.make_forced_links(edit self) -> Bool {
  while @changed & @lacking != 0 {
    cell: Cell = (@changed & @lacking).trailing_zeros()
    @changed &= ~only(cell)
    spare = @spare_choices(cell)
    if spare < 0 { return false }
    if spare == 0 { @link(cell, @choices[cell].trailing_zeros()) }
  }

  true
}

fn Draft.spare_choices(self, cell: Cell) -> Int {
  @choices[cell].count_ones() - 1 - Int(has(@lacking_two, cell))
}

// Of the cells with the fewest choices to spare, it prefers one that already has a link.
fn Draft.most_hemmed_in(self) -> Cell {
  var best: Cell = 0, best_score = Int.max_value(), left = @lacking
  while left != 0 {
    cell: Cell = left.trailing_zeros()
    left &= left - 1
    score = 2 * @spare_choices(cell) + Int(has(@lacking_two, cell))
    if score < best_score { (best, best_score) = (cell, score) }
  }

  best
}

fn Draft.link(edit self, a: Cell, b: Cell) {
  @rule_out(a, b)
  for cell in [a, b] {
    if has(@lacking_two, cell) {
      @lacking_two &= ~only(cell)
    } else {
      @lacking &= ~only(cell)
      while @choices[cell] != 0 { @rule_out(cell, @choices[cell].trailing_zeros()) }
    }
  }

  @make_piece(Cell(@far_ends[a]), Cell(@far_ends[b]))
}

// A piece's ends can't be linked to each other until it's the only one.
fn Draft.make_piece(edit self, a: Cell, b: Cell) {
  (@far_ends[a], @far_ends[b]) = (u8(b), u8(a))
  if @lacking != only(a) | only(b) { @rule_out(a, b) }
}

fn Draft.rule_out(edit self, a: Cell, b: Cell) {
  @choices[a] &= ~only(b)
  @choices[b] &= ~only(a)
  @changed |= only(a) | only(b)
}

// Tells whether every light cell could get its links without a dark one getting too many, if there
// were no rule against separate rings. That finds a corner with too many cells of one color.
fn Draft.has_enough_links(self) -> Bool {
  var matching = Matching {
    choices: @choices,
    has_room: @lacking & @dark,
    has_room_for_two: @lacking_two & @dark,
  }

  for cells in [@lacking, @lacking_two] {
    var left = cells & ~@dark
    while left != 0 {
      matching.tried = 0
      if not matching.add(left.trailing_zeros()) { return false }
      left &= left - 1
    }
  }

  true
}

type Matching {
  choices: [Cells; max_cubes],
  has_room: Cells,
  has_room_for_two: Cells,
  tried: Cells = 0,
  partners: [Cells; max_cubes] = [0; max_cubes],
}

// Gives a light cell one more partner, and moves other light cells if that's needed to make room.
fn Matching.add(edit self, cell: Cell) -> Bool {
  var options = @choices[cell] & ~@partners[cell] & ~@tried
  if options & @has_room != 0 {
    partner: Cell = (options & @has_room).trailing_zeros()
    @has_room &= ~only(partner) | @has_room_for_two
    @has_room_for_two &= ~only(partner)
    @toggle(cell, partner)
    return true
  }

  @tried |= options
  while options != 0 {
    partner: Cell = options.trailing_zeros()
    options &= options - 1
    var rivals = @partners[partner]
    while rivals != 0 {
      rival: Cell = rivals.trailing_zeros()
      rivals &= rivals - 1
      if @add(rival) {
        @toggle(rival, partner)
        @toggle(cell, partner)
        return true
      }
    }
  }

  false
}

fn Matching.toggle(edit self, a: Cell, b: Cell) {
  @partners[a] ^= only(b)
  @partners[b] ^= only(a)
}
