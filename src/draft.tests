import ./fixtures { expect_fair_midnight, night_in, square }

test "a draft keeps the rules for midnight" (grade: Grade, seed: u64) {
  var rng = random.new(seed), found = 0
  while found < 5 {
    drafted = of(grade, edit rng) else continue
    expect_fair_midnight(drafted.layout, grade.seedlings, grade.frosts)
    found += 1
  }
}

test "the lamb stops short of the blizzard, and of whatever is in its way" {
  var reached = [false; square_count]
  expect room_to_run(night_in("@...."), :east, reached) == 3
  expect room_to_run(night_in("@.."), :east, reached) == 2
  reached[square("c1")] = true
  expect room_to_run(night_in("@...."), :east, reached) == 1
}
