fn Game.say(edit self, line: Str) -> Text {
  match @respond(line) {
    :lines(lines) => lines.join("\n")
    :refused(reason) => reason
    :goodbye => ""
  }
}

test "a refused move says why, and takes no turn" {
  var game = Game.new(:nursery_row)
  expect game.say("e 4") == "At your size you can only go 3 squares in a turn."
  expect game.say("knit") == "You only have 0 on the ground to knit up."
  expect game.say("baa").starts_with("That isn't something a lamb can do.")
  expect game.night.turns_left == 12
}

test "knitting brings parts back" {
  var game = Game.new(:nursery_row)
  _ = game.say("e")
  expect game.say("w").contains("You knit up 3 stitches. You get back your tail.")
}

test "there are no moves after dawn" {
  var game = Game.new(:nursery_row)
  expect game.say("sleep").contains("FROST WINS.")
  expect game.say(each("n", "wait", "sleep")).starts_with("The night is over.")
}

test "the printed rules give the real numbers" {
  expect night.fleece == 24 and night.turns_in_a_night == 12 and frost.moves_ahead == 2 * 3
  spent = each(0..24)
  expect night.dash(24 - spent) == 3 + spent / 6
}

test "the player can move between gardens, and start again" {
  var game = Game.new(:nursery_row)
  expect game.say("gardens").contains("6  The Long Border")
  expect game.say("next").contains("THE CROSS WALLS")
  _ = game.say("n")
  expect game.say("again").contains("12 turns left") and game.night.stitches == 24
  expect game.say("garden 6").contains("THE LONG BORDER")
  expect game.say(each("next", "garden 7")).starts_with("There are only 6 gardens.")
}

test "typing what the almanac prints wins the garden" {
  var game = Game.new(each(Garden.all))
  for word in game.say("almanac").lines()[1].split(',') { _ = game.say(word) }
  expect game.say("look").contains("Enough are out of Frost's reach.")
  expect game.say("sleep").contains("YOU WIN.")
}
