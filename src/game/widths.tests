// No line is wider than 80 columns. A TestGame checks that of every reply, even one that's dropped.
import ../commands { Order }
import ../fixtures
import ../game { TestGame }
import ../gardens { Garden }
import ../plot { Plot }

test "the rules that open the game fit in 80 columns" { _ = TestGame().opening() }

test "news that's too long for a line goes on to the next" {
  var game = TestGame()
  for line in ["w 2", "n", "e", "e", "e", "s", "w"] { _ = game.say(line) }
  expect game.say("e").contains(
    "\nYou knit up 5 stitches. You get back your chest, the other ear, your topknot and\nyour face.\n"
  )
}

test "a move after a lost night is refused in 80 columns" {
  var game = TestGame()
  _ = game.say("sleep")
  expect game.say("e").lines() == [
    "The night is over. Type again to try once more, almanac for a way to win,",
    "gardens, or quit.",
  ]
}

test "the reply to any move, by a lamb of any size, fits in 80 columns" {
  set_time_limit(120s)
  stitches = each(1..=24)
  night = fixtures.night_with(stitches)
  expect night.stitches == stitches
  for word in ["n", "e", "s", "w", "knit"] {
    for distance in 1..=7 {
      var game = TestGame.at(night)
      expect game.say("{word} {distance}").lines().all(line => line.char_count() <= 80)
    }
  }
}

// Plays a night through, and keeps the game as it stands each time that it has a new prompt.
fn stages_of(garden: Garden, way: [Order]) -> List<TestGame> {
  var game = TestGame(garden)
  var stages: List<TestGame> = [game]
  for turn in 0..12 {
    _ = game.say(way.get(turn)?.spelling() else "wait")
    if stages.all(stage => stage.prompt() != game.prompt()) { stages.push(game) }
  }

  stages
}

test "the reply to any command, at any stage of a night won or lost, fits in 80 columns" {
  set_time_limit(120s)
  garden = each(fixtures.sample_gardens)
  stages = stages_of(garden, each(Plot.unchilled(garden).almanac, []))
  expect stages[stages.size - 1].night().is_dawn()
  for stage in stages {
    for word in "n e s w knit wait sleep look help almanac again next garden wild quit baa".words() {
      for number in ["", "1", "99"] {
        var game = copy stage
        _ = game.say("{word} {number}")
      }
    }

    for name in ["", "a1", "b1", "f4", "f7"] {
      var game = copy stage
      _ = game.say("chill {name}")
    }
  }
}
