import ./fixtures { night_from_picks, night_in }
import ./forecast

expect score(night_in("*@P")) == 0
expect score(night_in("@#*.PB")) == (800 - 30 * 2) + (800 - 30 * 3)

test "a raid passes up the nearest seedling for a better row" {
  night = night_in("P....*.....\n##########B\n##########C\n@#########D")
  expect score(night) == 3 * 800 - 30 * (6 + 7 + 8)
}

test "a raid is planned exactly when the forecast has a seedling in reach" (picks: List<(u8, u8)>) {
  night = night_from_picks(picks)
  is_one_in_reach = forecast.seedlings_out_of_reach(night) < night.survivors()
  expect (score(night) > frozen_worth * night.casualties()) == is_one_in_reach
}

test "a square's bits spread to the squares that touch it, and never round an edge" {
  for from in 0..square_count {
    for to in 0..square_count {
      is_beside = board.direction_to(from, to) is not none
      expect ((around(only(from)) & only(to)) != 0) == is_beside
    }
  }
}
