// The news of a turn, sleeping, and how a night ends.
import ../fixtures
import ../game { TestGame }
import ./checker { play_and_check }

test "the news tells the lamb's move, and how many futures Frost weighed" {
  var game = TestGame()
  expect game.say("e 03").contains(
    "\nYou run 3 east. You lose your tail.\nFrost weighs 1,776 futures, and spreads to b1.\n"
  )
  expect game.say_all(["garden 6", "wait"])[1]
    .contains("\nYou keep still.\nFrost weighs 3,565 futures, and freezes the tomato at j4.\n")
}

test "knitting brings parts back" {
  var game = TestGame()
  _ = game.say("e")
  expect game.say("w").contains("You knit up 3 stitches. You get back your tail.")
}

test "a run tells every part that it costs" {
  var game = TestGame.at(fixtures.night_with(18))
  expect game.say("e 3").contains("You run 3 east. You lose an ear and a hind leg.\n")
}

test "Frost passes when it's shut in" {
  var game = TestGame.at(fixtures.night_in("*@.P"))
  play_and_check(edit game, ["e", "wait"])
  expect game.say("sleep")
    .contains("and sleep.\nFrost feels along the wool, and finds nowhere to go.\n\n")
}

test "sleeping is waiting until dawn, and tells each of Frost's moves" {
  set_time_limit(120s)
  var sleeper = TestGame()
  _ = sleeper.say("e")
  var waiter = copy sleeper
  page = sleeper.say("sleep")
  for _ in 0..11 {
    news = waiter.say("wait").lines().filter(line => line.starts_with("Frost "))
    expect news.size == 1 and page.contains(news[0])
  }

  expect sleeper == waiter
}

// Frost has a corridor of 12 or 13 squares to the pea, and 12 turns to go.
test "sleep is only promised if Frost would come too late" {
  set_time_limit(120s)
  (last_row, is_safe) = each(("##########P", false), ("#########P.", true))
  var game = TestGame.at(fixtures.night_in("*..........\n@#########.\n{last_row}"))
  expect game.say("look").contains("You can sleep") == is_safe
  expect game.say("sleep").contains("YOU WIN.") == is_safe
}

test "a seedling that's alive at dawn is saved, though nothing loops it" {
  var game = TestGame(:tended(:two_gates))
  for word in "z z w3 z z z z k3".words() { _ = game.say(word) }
  expect game.say("sleep").contains("YOU WIN") and game.night().stitches == 24
}
