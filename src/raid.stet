// How Frost judges a position: by the best raid that it could make on a lamb that kept still.
// Frost has few turns for the size of a garden, so it has to count them. If it's merely drawn
// toward seedlings, it sets out after all of them and catches few.
import ./board { square_count, width }
import ./night { Night }

// A set of squares, with a bit for each. The search judges thousands of positions a turn, and these
// let it spread frost over the whole garden in a few instructions.
type Squares = i128

const west_edge = column(0)
const east_edge = column(width - 1)

// A seedling that's frozen is worth more than one that will be, and sooner is better.
const frozen_worth = 1000
const raided_worth = 800
const cost_of_a_turn = 30

data Field { open: Squares, seedlings: Squares, turns: Int }

pub fn score(night: Night) -> Int {
  claim result >= 0

  var open: Squares = 0, frost: Squares = 0, seedlings: Squares = 0
  for square in 0..square_count {
    if night.frost[square] { frost |= only(square) }
    if night.ground[square] is not :stone { open |= only(square) }
    if night.ground[square] is :seedling(_) { seedlings |= only(square) }
  }

  for square in night.strand { open &= ~only(square) }
  field = Field { open, seedlings, turns: night.turns_left }

  // The nearest seedling may be a lone one, so try starting with each.
  var best = 0, untried = seedlings & ~frost
  while untried != 0 {
    best = max(best, field.raid(frost, first(untried)))
    untried ^= first(untried)
  }

  frozen_worth * night.casualties() + best
}

// Frost's best raid takes at least this many seedlings, and so soon that no smaller raid could
// score as much.
pub fn soon_takes(night: Night, seedlings: Int) -> Bool {
  score(night) - frozen_worth * night.casualties() > raided_worth * (seedlings - 1)
}

// The worth of going for one seedling, and then for the nearest each time, until dawn.
fn Field.raid(self, start: Squares, first_target: Squares) -> Int {
  var frost = start, targets = first_target, turns = 0, worth = 0
  while @path(frost, targets, @turns - turns) is some((path, length)) {
    frost |= path
    turns += length
    worth += raided_worth - cost_of_a_turn * turns
    targets = @seedlings & ~frost
  }

  worth
}

// Returns a shortest path from the frost to one of the targets, and its length, if that's within
// the limit. It doesn't pass through another seedling, which would go uncounted.
fn Field.path(self, from: Squares, targets: Squares, limit: Int) -> (Squares, Int)? {
  if limit <= 0 { return none }
  next = around(from) & @open & ~from
  if (next & targets) != 0 { return (first(next & targets), 1) }
  ring = next & ~@seedlings
  if ring == 0 { return none }

  // The rest of the path starts beside this ring, since it's one step farther out.
  (rest, length) = try @path(from | ring, targets, limit - 1)
  (rest | first(around(rest) & ring), length + 1)
}

// The squares that touch any of these. It may include some beyond the south wall.
fn around(squares: Squares) -> Squares {
  (squares << width)
    | (squares >> width)
    | ((squares & ~east_edge) << 1)
    | ((squares & ~west_edge) >> 1)
}

fn only(square: board.Square) -> Squares { i128(1) << square }
fn first(squares: Squares) -> Squares { squares & -squares }

fn column(index: Int) -> Squares {
  var squares: Squares = 0
  for square in index..square_count by width { squares |= only(square) }
  squares
}
