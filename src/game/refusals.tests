// Moves that the lamb can't make, and what it's told.
import ../fixtures
import ../game { TestGame }
import ./checker { play_and_check }

test "a refused move says why, and takes no turn" {
  var game = TestGame()
  expect game.say("e 4") == "At your size you can only go 3 squares in a turn."
  expect game.say("knit") == "You only have 0 on the ground to knit up."
  expect game.say("baa").starts_with("That isn't something a lamb can do.")
  expect game.night().turns_left == 12
}

test "a refusal gives the lamb's real dash, and the wool that it really has out" {
  spent = each(0..24)
  var game = TestGame.at(fixtures.night_with(24 - spent))
  expect game.say("e 99") == "At your size you can only go {3 + spent / 6} squares in a turn."
  expect game.say("knit 99") == "You only have {spent} on the ground to knit up."
}

test "a blocked run names what's in the way" {
  (plan, reason) = each(
    ("..........@", "You would run into the garden wall."),
    ("@#", "There's a stone in the way."),
    ("@P", "You would trample a seedling."),
    ("@*", "You can't run over frost."),
  )
  var game = TestGame.at(fixtures.night_in(plan))
  expect game.say("e") == reason
}

test "a lamb that's down to its last stitch can't run, but can knit" {
  var game = TestGame()
  play_and_check(edit game, ["w 2", "n", "e", "e", "e", "s", "w"])
  expect game.night().stitches == 1
  expect game.say(each("w", "w 1"))
    == "That would spend your last stitch, and the last stitch is you."

  play_and_check(edit game, ["knit"])
  expect game.night().stitches == 7
}

test "there are no moves after dawn" {
  var game = TestGame()
  expect game.say("sleep").contains("FROST WINS.")
  expect game.say(each("n", "wait", "sleep")).starts_with("The night is over.")
}
