import ./board
import ./fixtures { after_turn, orders_in, sample_gardens, wins_by_waiting }
import ./night { Move }
import ./plot { Plot }

// Plays the orders against the real Frost, and then waits for dawn.
fn is_won_by(midnight: Night, orders: [Order]) -> Bool {
  var night = midnight
  for order in orders { night = after_turn(night, order.to_move(night)) }
  wins_by_waiting(night)
}

test "the almanac's way beats Frost in each of the twelve sample gardens" {
  set_time_limit(120s)
  plot = Plot.unchilled(each(sample_gardens))
  expect is_won_by(plot.at_midnight(), plot.almanac)
}

test "none of the twelve sample gardens is won by sleeping through the night" {
  set_time_limit(120s)
  expect not wins_by_waiting(each(sample_gardens).at_midnight())
}

// Lists each series of this many moves after which sleeping beats the real Frost. Many of them lead
// to the same night, so `tried` keeps each from being played, or listed, twice.
fn wins_in(moves: Int, night: Night, edit tried: List<Night>) -> List<List<Move>> {
  if night.survivors() < night.survivors_needed() or tried.has(night) { return [] }
  if night.is_won() { return [[]] }
  tried.push(night)
  if moves == 0 { return wins_in(0, after_turn(night, :wait), edit tried) }

  var wins = List<List<Move>>()
  for move in night.lamb_moves() {
    for rest in wins_in(moves - 1, after_turn(night, move), edit tried) { wins.push([move] + rest) }
  }

  wins
}

// Waiting is a move, so this covers fewer than three too.
test "no three moves and then sleep win The Long Border" {
  set_time_limit(300s)
  midnight = Tended.long_border.at_midnight()
  var tried = List<Night>()
  expect wins_in(2, after_turn(midnight, each(midnight.lamb_moves())), edit tried) == []
}

// This model uses none of the game's rules. Its frost spreads in every direction at once, each
// turn, so it covers every square that any Frost could have taken by then.
fn blizzard(edit plan: List<List<u8>>, wool: [(Int, Int)]) {
  before = copy plan
  for y, edit row in plan {
    for x, edit mark in row {
      sides = [(x - 1, y), (x + 1, y), (x, y - 1), (x, y + 1)]
      is_beside_frost =
        sides.any(((x2, y2)) => before.get(y2) is some(other) and other.get(x2) == '*')
      if is_beside_frost and mark != '#' and not wool.has((x, y)) { mark = '*' }
    }
  }
}

fn letters_in(plan: [List<u8>]) -> Int { plan.sum(row => row.count(mark => mark.is_letter())) }

fn expect_sure_win(written: Str, almanac: [Order]) {
  var plan = written.lines().map(row => copy row.bytes)
  seedlings = letters_in(plan)

  // The lamb's moves come from a night with no frost, and the blizzard must never be in their way.
  var calm = Night.new(layout.parse(written.replace("*", ".")))
  for turn in 0..12 {
    order = almanac.get(turn) else :wait
    expect order is not :go(_, none) | :knit(none)  // So frost can't change what it means.
    calm = calm.after_move(order.to_move(calm)).after_spread(none)
    wool = calm.strand.map(square => (square % board.width, square / board.width))
    expect wool.all(((x, y)) => plan[y][x] != '*')
    blizzard(edit plan, wool)
  }

  expect 2 * letters_in(plan) > seedlings
}

test "the almanac's way wins each of the six gardens, whatever Frost does" {
  garden = each(Tended.all)
  expect_sure_win(garden.plan(), garden.almanac())
}

test "the almanac's way wins every wild garden, whatever Frost does" {
  set_time_limit(120s)
  for number in 1..=999 {
    garden = wild.lay_out(number)
    expect_sure_win(fixtures.plan_of(garden.layout), garden.almanac)
    expect garden.almanac.size < 12  // So there's some night left to sleep through.
  }
}

test "the almanac's way wins each chill of the sample gardens, whatever Frost does" {
  set_time_limit(120s)
  garden = each(sample_gardens)
  for square in 0..board.square_count {
    chilled = Plot.chilled(garden, square) catch _ { continue }
    expect_sure_win(fixtures.plan_of(chilled.layout), chilled.almanac)
  }
}

test "no garden has two seedlings with the same letter" {
  letters = each(Tended.all).plan().bytes.filter(mark => mark.is_letter())
  expect Set.of(letters).size == letters.size
}

expect Garden.from_number(1) == :tended(:nursery_row) and Garden.from_number(7) is none

// A Frost that was drawn toward every seedling at once lost to these, though they loop nothing.
test "Frost doesn't waste the night wandering" {
  border = layout.parse("""
    *....*....*
    ...........
    ....@......
    .........T.
    .#......C#.
    D...PBMS...
    ...........
    """)
  expect not is_won_by(Night.new(border), orders_in("e3 e1 s1"))
  expect not is_won_by(Tended.nursery_row.at_midnight(), orders_in("s1 w1 n2"))
}
