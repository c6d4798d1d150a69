import ./fixtures { night_from_picks, night_in, square }

// Minimax with no pruning and no ordering.
fn plain_value(night: Night, depth: Int) -> Int {
  if depth == 0 or night.is_dawn() { return score(night) }
  values = successors(night).map(next => plain_value(next, depth - 1))
  (if night.to_move is :frost { values.max() } else { values.min() })
    else panic("there's always a move")
}

test "pruning never costs Frost its best spread" (picks: List<(u8, u8)>) {
  set_time_limit(120s)
  night = night_from_picks(picks).after_move(:wait)
  worths = successors(night).map(next => score(next) + plain_value(next, 2))
  chosen = night.after_spread(decide(night, 3).choice)
  expect score(chosen) + plain_value(chosen, 2) == worths.max()
}

// A plain search six deep is only quick enough in a cramped garden.
test "pruning never costs Frost its best spread at the depth that the game plays" {
  set_time_limit(120s)
  start = night_in("P.*..B\n##.#.#\n##@..D")
  night = start.after_move(start.lamb_moves()[each(0..4)])
  worths = successors(night).map(next => score(next) + plain_value(next, 5))
  chosen = night.after_spread(decide(night).choice)
  expect worths.min() != worths.max()
  expect score(chosen) + plain_value(chosen, 5) == worths.max()
}

test "Frost takes a seedling that's within reach" {
  night = night_in(".*P.\n....\n...@").after_move(:wait)
  expect decide(night).choice == square("c1")
}

test "Frost stays put when it's shut in" {
  expect decide(night_in("*@P").after_move(:wait)).choice is none
}

test "Frost passes up a seedling that can wait, to get through a gate before the lamb shuts it" {
  night = night_in("P*...BD\n##.####\n##.####\n##@####").after_move(:wait)
  expect decide(night, 1).choice == square("a1")
  expect decide(night).choice == square("c1")
}
