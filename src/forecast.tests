import ./fixtures { night_after, night_from_picks, night_in, square }
import ./night { Stitches }

test "the forecast counts spreads, round stones and wool" {
  forecast = of(night_in("*#P\n.@.\n..."))
  expect forecast[square("a1")] == 0
  expect forecast[square("a2")] == 1
  expect forecast[square("c1")] == 6
  expect forecast[square("b1")] is none and forecast[square("b2")] is none
}

test "a loop shelters a seedling, since Frost can't cut a corner, until it's knitted back" {
  start = night_in("..@........\n..P........\n..........*")
  expect of(night_after(start, [:run(:west, 1), :run(:south, 2), :run(:east, 1)]))[square("c2")]
    is not none

  looped = night_after(start, [:run(:west, 1), :run(:south, 2), :run(:east, 2), :run(:north, 1)])
  expect of(looped)[square("c2")] is none
  expect of(looped.after_move(:knit(1)))[square("c2")] is not none
}

fn plain_forecast(night: Night) -> Forecast {
  var expected: Forecast = [none; square_count]
  for spreads in 0..square_count {
    before = expected
    for at in 0..square_count {
      if before[at] is not none or night.ground[at] is :stone or night.strand.has(at) { continue }
      is_beside_frost =
        Direction.all.any(way => board.neighbor(at, way) is some(side) and before[side] is not none)
      if night.frost[at] or is_beside_frost { expected[at] = spreads }
    }
  }

  expected
}

test "the forecast matches a frost that takes every square it may, all at once" (
  picks: List<(u8, u8)>,
) {
  night = night_from_picks(picks)
  expect of(night) == plain_forecast(night)
}

test "the forecast matches the plain one with a lot of wool on the ground" (
  stitches: Stitches,
  seed: u64,
) {
  night = fixtures.unravelled(stitches, seed)
  expect of(night) == plain_forecast(night)
}
