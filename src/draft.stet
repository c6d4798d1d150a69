// Drafts a garden at random. The way to win comes first, and the seedlings are then planted in its
// shelter. A draft is only a proposal, which src/wild.stet checks.
import random { Rng }
import ./board { Direction, Square, square_count }
import ./commands { Order }
import ./forecast
import ./grades { Grade }
import ./layout { Ground, Layout }
import ./night { Night }
import ./plants { Plant }
import ./trail { Trail }

const fewest_stones = 2
const most_stones = 8
const nearest_seedling = 3

// The almanacs of the first six gardens are this long too.
const fewest_runs = 5
const most_runs = 7

// `almanac` is the way that should win it.
pub data Draft { layout: Layout, almanac: List<Order> }

// Returns none if the lamb happened to shelter too little, as it mostly does.
pub fn of(grade: Grade, edit rng: Rng) -> Draft? {
  bare = bare_layout(grade, edit rng)
  way = try ramble(bare, edit rng)
  beds = try choose_beds(bare, way, grade.seedlings, edit rng)
  var ground = bare.ground
  for index, plant in rng.sample(Plant.all, beds.size) { ground[beds[index]] = :seedling(plant) }
  Draft { layout: Layout { ..bare, ground }, almanac: way.runs }
}

// Places the frost, the stones and the peg.
fn bare_layout(grade: Grade, edit rng: Rng) -> Layout {
  var ground = [Ground.soil; square_count], frost = [false; square_count]
  for square in rng.sample(beside_the_wall, grade.frosts) { frost[square] = true }

  stones = between(fewest_stones, most_stones, edit rng)
  picked = rng.sample(squares_where(square => not frost[square]), 1 + stones)
  for square in picked[1..] { ground[square] = :stone }
  Layout { ground, frost, peg: picked[0] }
}

// Runs the lamb ahead of the blizzard. It mostly turns the same way, so that it tends to make a
// loop, but not always, or too many gardens would share an almanac. Returns none if it's soon
// stuck.
fn ramble(bare: Layout, edit rng: Rng) -> Trail? {
  var trail = Trail(Night.new(bare)), heading = rng.below(4)
  var is_clockwise = rng.below(2) == 0
  for _ in 0..between(fewest_runs, most_runs, edit rng) {
    direction = Direction.all[heading]
    room = trail.room_to_run(direction)
    if room == 0 { break }

    // Long runs make roomier loops, so this takes the longer of two.
    distance = max(between(1, room, edit rng), between(1, room, edit rng))
    trail.run(direction, distance)

    // Going straight on after stopping short would waste a turn.
    if distance < room or rng.below(3) > 0 or trail.room_to_run(direction) == 0 {
      if rng.below(4) == 0 { is_clockwise = not is_clockwise }
      heading = (heading + if is_clockwise { 1 } else { 3 }) % 4
    }
  }

  if trail.runs.size < fewest_runs { none } else { trail }
}

// Chooses a square for each seedling. Enough to win are sheltered, and the rest may be anywhere.
fn choose_beds(bare: Layout, way: Trail, seedlings: Size, edit rng: Rng) -> List<Square>? {
  spreads = forecast.of(Night.new(bare))
  open = squares_where(
    square => spreads[square] is some(away)
      and away >= nearest_seedling
      and not way.night.strand.has(square)
  )
  needed = seedlings / 2 + 1
  reached = way.reached_by_dawn()
  sheltered = rng.sample(open.filter(square => not reached[square]), needed)
  if sheltered.size < needed or open.size < seedlings { return none }
  sheltered + rng.sample(open.filter(square => not sheltered.has(square)), seedlings - needed)
}

const beside_the_wall = squares_where(board.is_beside_wall)

fn squares_where(is_wanted: fn(Square) -> Bool) -> List<Square> {
  var squares = List<Square>()
  for square in 0..square_count {
    if is_wanted(square) { squares.push(square) }
  }

  squares
}

// The library promises the same numbers in later releases for `below` and `sample`, but not for its
// own `between`.
fn between(low: Int, high: Int, edit rng: Rng) -> Int { low + rng.below(high - low + 1) }
