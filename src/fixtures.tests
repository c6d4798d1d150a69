// Helpers that several test files share.
import random
import ./board
import ./commands { Order }
import ./forecast
import ./frost
import ./gardens { Garden, Tended }
import ./layout
import ./night as rules { Move, Night }

// The first six, and the wild gardens at each end of each grade.
pub const sample_gardens: List<Garden> = Tended.all.map(tended => Garden.tended(tended))
  + [1, 333, 334, 666, 667, 999].map(number => Garden.wild(number))

// Writes a layout as layout.parse reads it.
pub fn plan_of(garden: layout.Layout) -> Text {
  var plan = ""
  for at, ground in garden.ground {
    plan.push(match ground {
      :stone => '#'
      :seedling(plant) => plant.letter
      :soil => if garden.frost[at] { '*' } else if at == garden.peg { '@' } else { '.' }
    })

    if at % 11 == 10 { plan.push('\n') }
  }

  plan
}

// Lays out the north-west part of a plan. The rest of the garden is stone.
pub fn layout_in(corner: Str) -> layout.Layout {
  var rows = corner.lines().map(row => row.pad_end(board.width, '#'))
  rows.grow_to(board.height, "#".repeat(board.width))
  layout.parse(rows.join("\n"))
}

pub fn night_in(corner: Str) -> Night { Night.new(layout_in(corner)) }

// Starts a night in a garden of bare soil, with the lamb at a1.
pub fn night_in_the_open() -> Night { night_in("@..........\n" + "...........\n".repeat(6)) }

pub fn square(name: Str) -> board.Square { (name[1] - '1') * board.width + (name[0] - 'a') }

// Reads a way that a test has written out, such as "e3 z k1".
pub fn orders_in(way: Str) -> List<Order> {
  way.words().map(word => {
    some(:order(order)) = commands.parse(word) else panic("not an order")
    order
  })
}

// Frost answers each move with the first square that it may take.
pub fn night_after(start: Night, moves: [Move]) -> Night {
  var night = start
  for move in moves {
    moved = night.after_move(move)
    night = moved.after_spread(moved.frost_choices().first())
  }

  night
}

// Frost answers as it does in the game.
pub fn after_turn(night: Night, move: Move) -> Night {
  moved = night.after_move(move)
  moved.after_spread(frost.decide(moved).choice)
}

// Tells whether the lamb wins by waiting until dawn against the game's Frost. It stops once too
// many seedlings have frozen, since nothing thaws. The tests check src/slumber.stet against it, so
// it mustn't call that.
pub fn wins_by_waiting(start: Night) -> Bool {
  var night = start
  while not night.is_dawn() and night.survivors() >= night.survivors_needed() {
    night = after_turn(night, :wait)
  }

  night.is_won()
}

fn mixed_garden() -> Night {
  night_in(
    "*.........*\n...#...B...\n.P.........\n.....@..#..\n..D........\n.......R...\n....*......"
  )
}

fn after_picked_spread(moved: Night, pick: Int) -> Night {
  choices = moved.frost_choices()
  moved.after_spread(if choices.is_empty() { none } else { choices[pick % choices.size] })
}

// Plays a night in a mixed garden. Each pair of numbers picks the lamb's move and Frost's answer.
pub fn night_from_picks(picks: [(u8, u8)]) -> Night {
  var night = mixed_garden()
  for (lambs_pick, frosts_pick) in picks.first_items(rules.turns_in_a_night - 1) {
    moves = night.lamb_moves()
    moved = night.after_move(moves[Int(lambs_pick) % moves.size])
    night = after_picked_spread(moved, frosts_pick)
  }

  night
}

// Picked moves seldom spend much wool, so this searches for runs that leave just this many
// stitches, with three turns to spare. The seed chooses among them, and chooses Frost's answers.
pub fn unravelled(stitches: rules.Stitches, seed: u64, start: Night = mixed_garden()) -> Night {
  var rng = random.new(seed)
  unravel(start, stitches, edit rng) else panic("the garden has no room for that much wool")
}

fn unravel(night: Night, stitches: rules.Stitches, edit rng: random.Rng) -> Night? {
  if night.stitches == stitches { return night }
  if night.stitches - stitches > 6 * (night.turns_left - 3) { return none }
  var directions = copy board.Direction.all[..]
  rng.shuffle(edit directions)
  for direction in directions {
    for distance in reverse 1..=min(night.longest_run(direction), night.stitches - stitches) {
      moved = night.after_move(:run(direction, distance)) catch _ { panic("the way is clear") }
      next = after_picked_spread(moved, rng.below(board.square_count))
      if unravel(next, stitches, edit rng) is some(found) { return found }
    }
  }

  none
}

// A lamb of this size in a garden of bare soil. It has run round by the wall, so that it has a
// clear run across the garden.
pub fn night_with(stitches: rules.Stitches) -> Night {
  var night = night_in_the_open()
  for direction in [board.Direction.south, :east, :north, :west] {
    while night.stitches > stitches and night.longest_run(direction) > 0 {
      distance = min(night.longest_run(direction), night.stitches - stitches)
      night = night_after(night, [:run(direction, distance)])
    }
  }

  night
}

// What a wild garden's stones, frost and seedlings have to be like. The numbers are written out, so
// that a slip in the constants of src/draft.stet is caught.
pub fn expect_fair_midnight(garden: layout.Layout, seedlings: Int, frosts: Int) {
  expect 2 <= garden.ground.count(ground => ground is :stone) <= 8
  expect garden.ground.count(ground => ground is :seedling(_)) == seedlings
  expect garden.frost.count(is_frozen => is_frozen) == frosts
  spreads = forecast.of(Night.new(garden))
  for at, ground in garden.ground {
    if garden.frost[at] {
      expect ground is :soil and (at % 11 is 0 | 10 or at / 11 is 0 | 6)
    }

    if ground is :seedling(_) {
      expect garden.ground.count(other => other == ground) == 1
      expect spreads[at] is some(away) and away >= 3
    }
  }
}
