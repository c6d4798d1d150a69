fn Game.say(edit self, line: Str) -> Text {
  match @respond(line) {
    :lines(lines) => lines.join("\n")
    :refused(reason) => reason
    :goodbye => ""
  }
}

test "a refused move says why, and takes no turn" {
  var game = Game.new(:nursery_row)
  expect game.say("e 4") == "At your size you can only go 3 squares in a turn."
  expect game.say("knit") == "You only have 0 on the ground to knit up."
  expect game.say("baa").starts_with("That isn't something a lamb can do.")
  expect game.night.turns_left == 12
}

test "knitting brings parts back" {
  var game = Game.new(:nursery_row)
  _ = game.say("e")
  expect game.say("w").contains("You knit up 3 stitches. You get back your tail.")
}

test "there are no moves after dawn" {
  var game = Game.new(:nursery_row)
  expect game.say("sleep").contains("FROST WINS.")
  expect game.say(each("n", "wait", "sleep")).starts_with("The night is over.")
}

test "the printed rules give the real numbers" {
  expect night.fleece == 24 and night.turns_in_a_night == 12 and frost.moves_ahead == 2 * 3
  spent = each(0..24)
  expect night.dash(24 - spent) == 3 + spent / 6
}
