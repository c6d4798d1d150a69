import ./fixtures { expect_fair_midnight }

test "a draft keeps the rules for midnight" (grade: Grade, seed: u64) {
  var rng = random.new(seed), found = 0
  while found < 5 {
    drafted = of(grade, edit rng) else continue
    expect_fair_midnight(drafted.layout, grade.seedlings, grade.frosts)
    found += 1
  }
}
