// The rules of the game. Nothing outside this module can change a Night, so the player, Frost and
// Frost's search all go through the same moves.
import ./board { Direction, Square, square_count, touches }
import ./layout { Ground, Layout }

// The lamb's whole length, in stitches. One stitch covers one square.
pub const fleece = 24

pub type Stitches = Int where 1 <= it <= fleece
pub type Distance = Int where it >= 1

pub type Move =
  | run(Direction, Distance)  // Lay wool in a straight line.
  | knit(Distance)            // Follow the strand back, round any corners, and take it up.
  | wait

pub type Obstacle = wall | stone | seedling | frost | wool | last_stitch
pub type Refusal = blocked(Obstacle) | beyond_dash | too_little_to_knit

pub type Night {
  pub readonly ground: [Ground; square_count],
  pub readonly frost: [Bool; square_count],
  pub readonly strand: List<Square>,  // The peg is first. The last is where the lamb stands.
  pub readonly stitches: Stitches,    // These are still on the lamb.
} where strand.size >= 1
  // Wool on the lamb and wool on the ground always add up to the same length.
  claim @stitches + (@strand.size - 1) == fleece
  // The strand is unbroken, and never crosses itself.
  claim every i in 1..@strand.size { touches(@strand[i - 1], @strand[i]) }
  claim every i in 0..@strand.size {
    every j in 0..i { @strand[i] != @strand[j] }
  }
  // The lamb and its wool are only ever on bare soil that's free of frost.
  claim every square in @strand { @ground[square] is :soil and not @frost[square] }

pub fn Night.new(layout: Layout) -> Night {
  Night { ground: layout.ground, frost: layout.frost, strand: [layout.peg], stitches: fleece }
}

pub fn Night.lamb(self) -> Square { @strand[@strand.size - 1] }
pub fn Night.wool_on_ground(self) -> Int { @strand.size - 1 }

// The most squares that a lamb of this size can cover in a turn.
pub table dash(stitches: Stitches) -> Distance {
  1..=6   => 6
  7..=12  => 5
  13..=18 => 4
  else    => 3
}

// The smaller you get, the farther you can dash.
claim every smaller: Stitches, larger: Stitches {
  if smaller <= larger { dash(smaller) >= dash(larger) }
}

// `after` is `before` with this many more squares, in a straight line.
spec fn extends(before: [Square], after: [Square], direction: Direction, distance: Int) -> Bool {
  before.size >= 1
    and after.size == before.size + distance
    and distance >= 0
    and after[..before.size] == before
    and every i in before.size..after.size { board.neighbor(after[i - 1], direction) == after[i] }
}

// Returns the night after the lamb's move. A move is made in full or refused.
pub fn Night.after_move(self, move: Move) -> Night {
  claim if succeeds { result.frost == @frost and result.ground == @ground }
  claim if succeeds and move is :run(direction, distance) {
    distance <= dash(@stitches) and extends(@strand, result.strand, direction, distance)
  }

  claim if move is :knit(distance) {
    succeeds == (distance <= dash(@stitches) and distance < @strand.size)
      and if succeeds { result.strand == @strand[..@strand.size - distance] }
  }

  claim if move is :wait { succeeds and result.strand == @strand }

  var next = self
  match move {
    :run(direction, distance) => {
      if distance > dash(@stitches) { fail Refusal.beyond_dash }
      for steps in 0..distance {
        invariant extends(@strand, next.strand, direction, steps)

        next.step(direction)
      }
    }
    :knit(distance) => {
      if distance > @wool_on_ground() { fail Refusal.too_little_to_knit }
      if distance > dash(@stitches) { fail Refusal.beyond_dash }
      next.strand.truncate(@strand.size - distance)
      next.stitches += distance
    }
    :wait => {}
  }

  next
}

fn Night.step(edit self, direction: Direction) {
  square = board.neighbor(@lamb(), direction) else fail Refusal.blocked(:wall)
  if @obstacle_at(square) is some(obstacle) { fail Refusal.blocked(obstacle) }
  if @stitches == 1 { fail Refusal.blocked(:last_stitch) }
  @strand.push(square)
  @stitches -= 1
}

fn Night.obstacle_at(self, square: Square) -> Obstacle? {
  if @frost[square] { return :frost }
  match @ground[square] {
    :stone => :stone
    :seedling(_) => :seedling
    :soil => if @strand.has(square) { :wool } else { none }
  }
}
