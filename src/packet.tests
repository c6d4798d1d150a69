import ./fixtures { night_after, night_from_picks, night_in, square }
import ./gardens { Garden }
import ./night { Move, Stitches }

test "the plan shows the strand, the frost, and what's sheltered" {
  start = night_in("*R.@..#....\n....P......\n...........")
  night = night_after(start, [:run(:south, 2), :run(:east, 2), :run(:north, 1)])
  expect sowing_plan(night, forecast.of(night), square("a2"))[2..6] == [
    " 1 ┃****r**** o  °  ° ▓▓▓ °  °  °  ° ┃",
    " 2 ┃>*< ·  ·  │ (P) @  °  °  °  °  ° ┃",
    " 3 ┃ ·  ·  ·  ╰─────╯  °  °  °  °  ° ┃ n",
    " 4 ┃▓▓▓▓▓▓▓▓▓▓▓▓▓▓▓▓▓▓▓▓▓▓▓▓▓▓▓▓▓▓▓▓▓┃w+e",
  ]
}

test "the margins give each square the name that the news uses" {
  night = fixtures.night_in_the_open()
  plan = sowing_plan(night, forecast.of(night), none)
  for at in 0..square_count {
    expect board.name(at) == "{Char(plan[0][5 + 3 * (at % 11)])}{Char(plan[2 + at / 11][1])}"
  }
}

test "the contents say how near Frost is to each seedling" {
  night = night_after(night_in("*R.C@P"), [:wait])
  expect contents(night, forecast.of(night)).map(line => line.trim_end())
    == ["*r* Radish   frozen   C  Cucumber 2 away", "(P) Pea      snug"]
}

test "a turn fits in 80 columns" (garden: Garden, picks: List<(u8, u8)>) {
  page = draw(Plot.unchilled(garden), night_from_picks(picks), none)
  expect page.all(line => line.char_count() <= 80)
}

test "the panel shows the lamb at its real size" {
  stitches = each(1..=24)
  page = draw(Plot.unchilled(:tended(:nursery_row)), fixtures.night_with(stitches), none)
  for index, row in portrait.draw(stitches) {
    expect page[3 + index].ends_with(if row.is_empty() { "│" } else { "│  {row}" })
  }

  expect page[13].ends_with("│  {"v".repeat(stitches)}{"~".repeat(24 - stitches)}")
}

test "the panel names the latest loss" {
  (stitches, loss) = each((22, "your tail"), (18, "a haunch"), (16, "an ear"), (1, "your face"))
  expect lamb_panel(fixtures.night_with(stitches)).last() == "Latest loss: {loss}"
}

expect season(night_after(night_in("@"), List.filled(5, Move.wait)))
  == "midnight ██████████░░░░░░░░░░░░░░ dawn"

test "the strand is drawn unbroken, with no loose ends" (stitches: Stitches, seed: u64) {
  strand = fixtures.unravelled(stitches, seed).strand
  for index, at in strand {
    joined = [index - 1, index + 1].filter_map(other => try strand.get(other) - at)
    [left, middle, right] = wool_cell(strand, index).char_list() else panic("a cell is 3 wide")
    expect (left == '─') == joined.has(-1) and (right == '─') == joined.has(1)
    if 0 < index < strand.size - 1 {
      for (step, shapes) in [(-11, "│╰╯"), (1, "─╰╭"), (11, "│╭╮"), (-1, "─╯╮")] {
        expect shapes.contains("{middle}") == joined.has(step)
      }
    }
  }
}
