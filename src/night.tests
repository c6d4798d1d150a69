import ./fixtures { night_in, night_in_the_open, square }

fn Night.after_moves(self, moves: [Move]) -> Night {
  var night = self
  for move in moves { night = night.after_move(move) }
  night
}

fn Night.strand_names(self) -> Text { @strand.map(at => board.name(at)).join(" ") }

test "a run leaves a stitch on every square" {
  night = night_in_the_open().after_moves([:run(:east, 3), :run(:south, 1)])
  expect night.strand_names() == "a1 b1 c1 d1 d2"
  expect night.stitches == 20
}

test "knitting follows the strand round corners, and gives the stitches back" {
  night = night_in_the_open().after_moves([:run(:east, 3), :run(:south, 1), :knit(3)])
  expect night.strand_names() == "a1 b1"
  expect night.stitches == 23
  expect night.after_move(:knit(2)) fails :too_little_to_knit
}

test "a smaller lamb dashes farther" {
  whole = night_in_the_open()
  expect whole.after_move(:run(:east, 4)) fails :beyond_dash
  smaller = whole.after_moves([:run(:south, 3), :run(:south, 3)])
  expect smaller.after_move(:run(:east, 4)).lamb() == square("e7")
  expect smaller.after_move(:run(:east, 5)) fails :beyond_dash
  expect smaller.after_move(:knit(5)) fails :beyond_dash
}

test "the lamb only runs on bare soil" {
  night = night_in("..#..\n*.@.P\n.....")
  expect night.after_move(:run(:north, 1)) fails :blocked(:stone)
  expect night.after_move(:run(:west, 2)) fails :blocked(:frost)
  expect night.after_move(:run(:east, 2)) fails :blocked(:seedling)
  expect night_in_the_open().after_move(:run(:north, 1)) fails :blocked(:wall)
  curled = night.after_moves([:run(:east, 1), :run(:south, 1), :run(:west, 1)])
  expect curled.after_move(:run(:north, 1)) fails :blocked(:wool)
}

test "the last stitch can't be spent" {
  night = night_in_the_open().after_moves([
    :run(:south, 3),
    :run(:south, 3),
    :run(:east, 4),
    :run(:east, 4),
    :run(:north, 5),
  ])
  expect night.after_move(:run(:west, 5)) fails :blocked(:last_stitch)
  last = night.after_move(:run(:west, 4))
  expect last.stitches == 1
  expect last.after_move(:run(:north, 1)) fails :blocked(:last_stitch)
  expect last.after_move(:knit(6)).stitches == 7
}
