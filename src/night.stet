// The rules of the game. Nothing outside this module can change a Night, so the player, Frost and
// Frost's search all go through the same moves.
import ./board { Direction, Square, square_count, touches }
import ./layout { Ground, Layout }

// The lamb's whole length, in stitches. One stitch covers one square.
pub const fleece = 24

// The lamb and Frost each move this many times between midnight and dawn.
pub const turns_in_a_night = 12

pub type Turns = Int where 0 <= it <= turns_in_a_night
pub type Player = lamb | frost
pub type Stitches = Int where 1 <= it <= fleece
pub type Distance = Int where it >= 1

pub type Move =
  | run(Direction, Distance)  // Lay wool in a straight line.
  | knit(Distance)            // Follow the strand back, round any corners, and take it up.
  | wait

pub type Obstacle = wall | stone | seedling | frost | wool | last_stitch
pub type Refusal = blocked(Obstacle) | beyond_dash | too_little_to_knit

pub type Night {
  pub readonly ground: [Ground; square_count],
  pub readonly frost: [Bool; square_count],
  pub readonly strand: List<Square>,  // The peg is first. The last is where the lamb stands.
  pub readonly stitches: Stitches,    // These are still on the lamb.
  pub readonly turns_left: Turns,     // A turn ends when Frost has moved.
  pub readonly to_move: Player,
} where strand.size >= 1 and (turns_left > 0 or to_move is :lamb)
  // Wool on the lamb and wool on the ground always add up to the same length.
  claim @stitches + (@strand.size - 1) == fleece
  // The strand is unbroken, and never crosses itself.
  claim every i in 1..@strand.size { touches(@strand[i - 1], @strand[i]) }
  claim every i in 0..@strand.size {
    every j in 0..i { @strand[i] != @strand[j] }
  }
  // The lamb and its wool are only ever on bare soil that's free of frost.
  claim every square in @strand { @ground[square] is :soil and not @frost[square] }

pub fn Night.new(layout: Layout) -> Night {
  // A night starts with a whole lamb on its peg, and twelve turns to go.
  claim result.ground == layout.ground and result.frost == layout.frost
  claim result.strand == [layout.peg] and result.stitches == 24
  claim result.turns_left == 12 and result.to_move is :lamb

  Night {
    ground: layout.ground,
    frost: layout.frost,
    strand: [layout.peg],
    stitches: fleece,
    turns_left: turns_in_a_night,
    to_move: :lamb,
  }
}

pub fn Night.lamb(self) -> Square { @strand[@strand.size - 1] }
pub fn Night.wool_on_ground(self) -> Int { @strand.size - 1 }
pub fn Night.is_dawn(self) -> Bool { @turns_left == 0 }

// The most squares that a lamb of this size can cover in a turn.
pub table dash(stitches: Stitches) -> Distance {
  1..=6   => 6
  7..=12  => 5
  13..=18 => 4
  else    => 3
}

// The smaller you get, the farther you can dash.
claim every smaller: Stitches, larger: Stitches {
  if smaller <= larger { dash(smaller) >= dash(larger) }
}

// As it's printed: up to 3 squares, and 1 more for every 6 stitches that you've spent.
claim every stitches: Stitches { dash(stitches) == 3 + (24 - stitches) / 6 }

// The square that's this many steps from the lamb is bare soil, with no frost or wool on it.
spec fn is_clear(night: Night, direction: Direction, steps: Int) -> Bool {
  board.along(night.lamb(), direction, steps) is some(square)
    and night.ground[square] is :soil
    and not night.frost[square]
    and not night.strand.has(square)
}

// The lamb's rule, as it's printed.
pub spec fn is_allowed(night: Night, move: Move) -> Bool {
  match move {
    :run(direction, distance) => {
      distance <= dash(night.stitches)
        and distance < night.stitches
        and every steps in 1..=distance { is_clear(night, direction, steps) }
    }
    :knit(distance) => distance <= dash(night.stitches) and distance < night.strand.size
    :wait => true
  }
}

// `after` is `before` with this many more squares, in a straight line.
spec fn extends(before: [Square], after: [Square], direction: Direction, distance: Int) -> Bool {
  before.size >= 1
    and after.size == before.size + distance
    and distance >= 0
    and after[..before.size] == before
    and every i in before.size..after.size { board.neighbor(after[i - 1], direction) == after[i] }
}

// Returns the night after the lamb's move. A move is made in full or refused.
pub fn Night.after_move(self, move: Move) -> Night {
  require @to_move is :lamb and not @is_dawn()
  proved require @to_move is :lamb and @turns_left > 0
  claim never panics
  claim succeeds == is_allowed(self, move)
  claim if succeeds { result.frost == @frost and result.ground == @ground }
  claim if succeeds {
    result.to_move is :frost and result.turns_left == @turns_left
  }

  claim if succeeds and move is :run(direction, distance) {
    distance <= dash(@stitches) and extends(@strand, result.strand, direction, distance)
  }

  claim if succeeds and move is :run(direction, distance) {
    every steps in 1..=distance {
      board.along(@lamb(), direction, steps) == result.strand[@strand.size - 1 + steps]
    }
  }

  claim if move is :knit(distance) {
    succeeds == (distance <= dash(@stitches) and distance < @strand.size)
      and if succeeds { result.strand == @strand[..@strand.size - distance] }
  }

  claim if move is :wait { succeeds and result.strand == @strand }

  var next = self
  match move {
    :run(direction, distance) => {
      if distance > dash(@stitches) { fail Refusal.beyond_dash }
      for steps in 0..distance {
        invariant extends(@strand, next.strand, direction, steps)
        invariant every taken in 0..=steps {
          board.along(@lamb(), direction, taken) == next.strand[@strand.size - 1 + taken]
        }

        proof board.one_step_farther(@lamb(), direction, steps, next.lamb())

        next.step(direction)
      }
    }
    :knit(distance) => {
      if distance > @wool_on_ground() { fail Refusal.too_little_to_knit }
      if distance > dash(@stitches) { fail Refusal.beyond_dash }
      next.strand.truncate(@strand.size - distance)
      next.stitches += distance
    }
    :wait => {}
  }

  next.to_move = :frost
  next
}

fn Night.step(edit self, direction: Direction) {
  claim succeeds == (is_clear(old self, direction, 1) and old @stitches > 1)

  square = board.neighbor(@lamb(), direction) else fail Refusal.blocked(:wall)
  if @obstacle_at(square) is some(obstacle) { fail Refusal.blocked(obstacle) }
  if @stitches == 1 { fail Refusal.blocked(:last_stitch) }
  @strand.push(square)
  @stitches -= 1
}

fn Night.obstacle_at(self, square: Square) -> Obstacle? {
  if @frost[square] { return :frost }
  match @ground[square] {
    :stone => :stone
    :seedling(_) => :seedling
    :soil => if @strand.has(square) { :wool } else { none }
  }
}

// The farthest that the lamb can run this way in one turn, which may be 0.
pub fn Night.longest_run(self, direction: Direction) -> Int {
  claim result >= 0
  claim every distance: Distance {
    is_allowed(self, :run(direction, distance)) == (distance <= result)
  }

  var at = @lamb(), distance = 0
  while distance < min(dash(@stitches), @stitches - 1) {
    proof board.one_step_farther(@lamb(), direction, distance, at)
    at = board.neighbor(at, direction) else break
    if @obstacle_at(at) is not none { break }
    distance += 1
  }

  distance
}

pub fn Night.longest_knit(self) -> Int { min(dash(@stitches), @wool_on_ground()) }

// Lists every move that the lamb may make.
pub fn Night.lamb_moves(self) -> List<Move> {
  claim every move: Move { result.has(move) == is_allowed(self, move) }

  var moves: List<Move> = [:wait]
  for done, direction in Direction.all {
    invariant every move: Move {
      moves.has(move)
        == (move is :wait or move is :run(way, _) and Int(way) < done and is_allowed(self, move))
    }

    spec before = moves
    for distance in 1..@longest_run(direction) + 1 {
      invariant every move: Move {
        moves.has(move)
          == (before.has(move) or move is :run(way, far) and way == direction and far < distance)
      }

      moves.push(:run(direction, distance))
    }
  }

  spec runs = moves
  for distance in 1..@longest_knit() + 1 {
    invariant every move: Move {
      moves.has(move) == (runs.has(move) or move is :knit(far) and far < distance)
    }

    moves.push(:knit(distance))
  }

  moves
}

// Frost's rule, as it's printed: it spreads to a square that touches frost, but never onto a stone,
// wool or the lamb.
pub spec fn may_spread_to(night: Night, square: Square) -> Bool {
  not night.frost[square]
    and night.ground[square] is not :stone
    and not night.strand.has(square)
    and any from in 0..square_count { night.frost[from] and touches(from, square) }
}

// Frost has to spread if it can.
pub spec fn is_lawful(night: Night, choice: Square?) -> Bool {
  if choice is some(square) { return may_spread_to(night, square) }
  every square in 0..square_count { not may_spread_to(night, square) }
}

fn Night.can_frost_take(self, square: Square) -> Bool {
  claim result == may_spread_to(self, square)

  not @frost[square]
    and @ground[square] is not :stone
    and Direction.all.any(
      direction => board.neighbor(square, direction) is some(from) and @frost[from]
    )
    and not @strand.has(square)
}

// Lists the squares that Frost may spread to.
pub fn Night.frost_choices(self) -> List<Square> {
  claim every square in 0..square_count { result.has(square) == may_spread_to(self, square) }

  var choices = List<Square>()
  for square in 0..square_count {
    if @can_frost_take(square) { choices.push(square) }
  }

  choices
}

// Returns the night after Frost's move. Its choice is none only if it has nowhere to go.
pub fn Night.after_spread(self, choice: Square?) -> Night {
  require @to_move is :frost
  proved require @to_move is :frost and is_lawful(self, choice)
  claim every square in 0..square_count {
    result.frost[square] == (@frost[square] or choice == square)
  }

  claim result.strand == @strand and result.ground == @ground
  claim result.to_move is :lamb and result.turns_left == @turns_left - 1

  var next = self
  if choice is some(square) { next.frost[square] = true }
  next.to_move = :lamb
  next.turns_left -= 1
  next
}

// Counts the seedlings that are frozen, or those that aren't.
fn Night.count_seedlings(self, is_frozen: Bool) -> Size {
  claim result == seedling_count(self, is_frozen, square_count)

  var count = 0
  for square in 0..square_count {
    if @ground[square] is :seedling(_) and @frost[square] == is_frozen { count += 1 }
  }

  count
}

spec fn seedling_count(night: Night, is_frozen: Bool, squares: Int) -> Int {
  if not 0 < squares <= square_count { return 0 }
  last = squares - 1
  is_counted = night.ground[last] is :seedling(_) and night.frost[last] == is_frozen
  seedling_count(night, is_frozen, last) + if is_counted { 1 } else { 0 }
}

pub fn Night.survivors(self) -> Size { @count_seedlings(is_frozen: false) }
pub fn Night.casualties(self) -> Size { @count_seedlings(is_frozen: true) }
pub fn Night.seedlings(self) -> Int { @survivors() + @casualties() }
pub fn Night.survivors_needed(self) -> Int { @seedlings() / 2 + 1 }

pub fn Night.is_won(self) -> Bool {
  // It's won when it's dawn, and more seedlings are alive than frozen.
  spec alive = seedling_count(self, false, square_count)
  spec frozen = seedling_count(self, true, square_count)
  claim result == (@turns_left == 0 and alive > frozen)

  @is_dawn() and @survivors() >= @survivors_needed()
}

// Counts the seedlings, on the first so many squares, that aren't covered.
pub spec fn seedlings_outside(
  ground: [Ground; square_count],
  covered: [Bool; square_count],
  squares: Int,
) -> Int {
  if not 0 < squares <= square_count { return 0 }
  last = squares - 1
  seedlings_outside(ground, covered, last)
    + if ground[last] is :seedling(_) and not covered[last] { 1 } else { 0 }
}

pub proof fn less_cover_spares_more(
  ground: [Ground; square_count],
  less: [Bool; square_count],
  more: [Bool; square_count],
  squares: Int,
) {
  require every square in 0..square_count {
    if less[square] { more[square] }
  }

  claim seedlings_outside(ground, less, squares) >= seedlings_outside(ground, more, squares)
}

// The survivors are the seedlings outside the frost, and frost doesn't change how many are needed.
pub proof fn counts_agree(night: Night, other: Night) {
  require night.ground == other.ground
  claim night.survivors() == seedlings_outside(night.ground, night.frost, square_count)
  claim night.survivors_needed() == other.survivors_needed()

  counts_agree_up_to(night, other, square_count)
}

proof fn counts_agree_up_to(night: Night, other: Night, squares: Int) {
  require night.ground == other.ground
  claim seedling_count(night, false, squares)
    == seedlings_outside(night.ground, night.frost, squares)
  claim seedling_count(night, false, squares) + seedling_count(night, true, squares)
    == seedling_count(other, false, squares) + seedling_count(other, true, squares)
}
