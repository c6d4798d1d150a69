// The pages that the player can ask for.
import ../fixtures
import ../frost
import ../game { TestGame }
import ../help
import ../night

test "asking for a page takes no turn" {
  var game = TestGame()
  _ = game.say("e")
  before = game
  (line, heading) = each(
    ("look", "THE NURSERY ROW"),
    ("help", "THE LAMB AND THE FROST"),
    ("almanac", "The almanac says"),
    ("gardens", "1  The Nursery Row"),
    ("wild", "Half-hardy"),
  )
  page = game.say(line)
  expect page.contains(heading) and game == before
  expect page.lines().all(row => row.char_count() <= 80)
}

// src/help.tests checks what the rules say.
test "help prints the whole of the rules" {
  var game = TestGame()
  expect game.say("help") == help.rules
}

test "the printed rules give the real numbers" {
  expect night.fleece == 24 and night.turns_in_a_night == 12 and frost.moves_ahead == 2 * 3
  spent = each(0..24)
  expect night.dash(24 - spent) == 3 + spent / 6
}

test "the rules and the list of gardens tell of wild" {
  var game = TestGame()
  expect game.say(each("help", "gardens")).contains(" wild ")
}

test "typing what the almanac prints wins the garden" {
  garden = each(fixtures.sample_gardens)
  var game = TestGame(garden)
  _ = game.follow_almanac()
  expect game.say("look").contains("Enough are out of Frost's reach.")
  expect game.say("sleep").contains("YOU WIN.")
  expect game.say("look").contains("Type next") == (garden != :wild(999))
}
