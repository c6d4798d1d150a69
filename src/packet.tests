import ./fixtures { night_after, night_from_picks, night_in, square }

test "the plan shows the strand, the frost, and what's sheltered" {
  start = night_in("*R.@..#....\n....P......\n...........")
  night = night_after(start, [:run(:south, 2), :run(:east, 2), :run(:north, 1)])
  expect sowing_plan(night, forecast.of(night), square("a2"))[2..6] == [
    " 1 ┃****r**** o  °  ° ▓▓▓ °  °  °  ° ┃",
    " 2 ┃>*< ·  ·  │ (P) @  °  °  °  °  ° ┃",
    " 3 ┃ ·  ·  ·  ╰─────╯  °  °  °  °  ° ┃ n",
    " 4 ┃▓▓▓▓▓▓▓▓▓▓▓▓▓▓▓▓▓▓▓▓▓▓▓▓▓▓▓▓▓▓▓▓▓┃w+e",
  ]
}

test "the contents say how near Frost is to each seedling" {
  night = night_after(night_in("*R.C@P"), [:wait])
  expect contents(night, forecast.of(night)).map(line => line.trim_end())
    == ["*r* Radish   frozen   C  Cucumber 2 away", "(P) Pea      snug"]
}

test "a turn fits in 80 columns" (garden: Garden, picks: List<(u8, u8)>) {
  expect draw(garden, night_from_picks(picks), none).all(line => line.char_count() <= 80)
}
