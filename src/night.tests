import ./fixtures { night_in, night_in_the_open, square }

fn Night.after_moves(self, moves: [Move]) -> Night { fixtures.night_after(self, moves) }
fn Night.strand_names(self) -> Text { @strand.map(at => board.name(at)).join(" ") }

test "a run leaves a stitch on every square" {
  night = night_in_the_open().after_moves([:run(:east, 3), :run(:south, 1)])
  expect night.strand_names() == "a1 b1 c1 d1 d2"
  expect night.stitches == 20
}

test "knitting follows the strand round corners, and gives the stitches back" {
  night = night_in_the_open().after_moves([:run(:east, 3), :run(:south, 1), :knit(3)])
  expect night.strand_names() == "a1 b1"
  expect night.stitches == 23
  expect night.after_move(:knit(2)) fails :too_little_to_knit
}

test "a smaller lamb dashes farther" {
  whole = night_in_the_open()
  expect whole.after_move(:run(:east, 4)) fails :beyond_dash
  smaller = whole.after_moves([:run(:south, 3), :run(:south, 3)])
  expect smaller.after_move(:run(:east, 4)).lamb() == square("e7")
  expect smaller.after_move(:run(:east, 5)) fails :beyond_dash
  expect smaller.after_move(:knit(5)) fails :beyond_dash
}

test "the lamb only runs on bare soil" {
  night = night_in("..#..\n*.@.P\n.....")
  expect night.after_move(:run(:north, 1)) fails :blocked(:stone)
  expect night.after_move(:run(:west, 2)) fails :blocked(:frost)
  expect night.after_move(:run(:east, 2)) fails :blocked(:seedling)
  expect night_in_the_open().after_move(:run(:north, 1)) fails :blocked(:wall)
  curled = night_in_the_open().after_moves([:run(:east, 1), :run(:south, 1), :run(:west, 1)])
  expect curled.after_move(:run(:north, 1)) fails :blocked(:wool)
}

test "the last stitch can't be spent" {
  night = night_in_the_open().after_moves([
    :run(:south, 3),
    :run(:south, 3),
    :run(:east, 4),
    :run(:east, 4),
    :run(:north, 5),
  ])
  expect night.after_move(:run(:west, 5)) fails :blocked(:last_stitch)
  last = night.after_moves([:run(:west, 4)])
  expect last.stitches == 1
  expect last.after_move(:run(:north, 1)) fails :blocked(:last_stitch)
  expect last.after_move(:knit(6)).stitches == 7
}

fn Night.choice_names(self) -> Text { @frost_choices().map(at => board.name(at)).join(" ") }

test "Frost spreads by sides, onto soil and seedlings but not stones, wool or the lamb" {
  night = night_in(".#.\nP*.\n.@.")
  expect night.choice_names() == "a2 c2"
  expect night.after_move(:run(:east, 1)).choice_names() == "a2 c2"
}

test "knitting uncovers a square" {
  night = night_in("#*#\n@..").after_moves([:run(:east, 2)])
  expect night.choice_names() == ""
  expect night.after_move(:knit(1)).choice_names() == ""
  expect night.after_move(:knit(2)).choice_names() == "b2"
}

test "the night is won at dawn, if most of the seedlings are alive" {
  waits = List.filled(turns_in_a_night, Move.wait)
  expect night_in("*P#BD@").after_moves(waits).is_won()
  expect not night_in("*P#BD@").after_moves(waits[1..]).is_won()
  expect not night_in("*PR#BD@").after_moves(waits).is_won()  // Half isn't most.
}

fn expect_allowed_moves_to_be_listed(night: Night) {
  var moves: List<Move> = [:wait]
  for distance in 1..=7 {
    moves.push(:knit(distance))
    for direction in Direction.all { moves.push(:run(direction, distance)) }
  }

  for move in moves {
    is_allowed = {
      _ = night.after_move(move)
      true
    } catch _ {
      false
    }

    expect night.lamb_moves().has(move) == is_allowed
  }
}

test "the listed moves are exactly those that are allowed" (picks: List<(u8, u8)>) {
  expect_allowed_moves_to_be_listed(fixtures.night_from_picks(picks))
}

test "the listed moves are right for a lamb of any size" (stitches: Stitches, seed: u64) {
  expect_allowed_moves_to_be_listed(fixtures.unravelled(stitches, seed))
}
