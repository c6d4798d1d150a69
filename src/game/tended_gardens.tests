// Opening and playing the first six gardens.
import ../fixtures
import ../game { TestGame }
import ../gardens
import ./checker { printed_squares }

test "the player can move between gardens, and start again" {
  var game = TestGame()
  expect game.say("gardens").contains("6  The Long Border")
  expect game.say("next").contains("THE CROSS WALLS")
  _ = game.say("n")
  expect game.say("again").contains("12 turns left") and game.night().stitches == 24
  expect game.say("garden 6").contains("THE LONG BORDER")
  expect game.say("garden 7").starts_with("Gardens are numbered 1 to 6.")
  expect game.say("next").contains("WILD GARDEN                         No. 1")
  expect game.say("next").contains("WILD GARDEN                         No. 2")
  _ = game.say("wait")
  expect game.say("again").contains("12 turns left") and game == TestGame(:wild(2))
}

test "garden with any other digits is told the right ones" {
  var game = TestGame(:tended(:four_winds))
  expect game.say("garden {each("0", "00", "7", "9223372036854775807", "99999999999999999999999")}")
    == "Gardens are numbered 1 to 6. Type gardens to see them, or wild for more."
  expect game == TestGame(:tended(:four_winds))
}

test "the packet and the sowing instructions name the garden that was asked for" {
  number = each(1..=6)
  title = gardens.Tended.all[number - 1].title
  var game = TestGame()
  heading = game.say("garden {number}").lines()[2]
  expect heading.contains(title.upper_ascii()) and heading.contains("No. {number} ")
  expect game.say("sleep").contains("{title} │")
}

test "The Long Border has its name, its lamb and its seven seedlings" {
  var game = TestGame()
  page = game.say("garden 6")
  for text in ["THE LONG BORDER", "A heavy feeder. Takes it all.", "save 4 of 7"] {
    expect page.contains(text)
  }

  squares = printed_squares(page)
  expect "e3 j4 i5 a6 e6 f6 g6 h6".words().map(name => squares[fixtures.square(name)]).join("")
    == " @  T  C  D  P  B  M  S "
}

test "the almanac wins The Long Border, and the wild gardens come next" {
  set_time_limit(120s)
  var game = TestGame(:tended(:long_border)), other = TestGame()
  _ = game.follow_almanac()
  dawn = game.say("sleep")
  expect dawn.contains("YOU WIN")
    and dawn.contains("╌ 4 of 7")
    and dawn.contains("╌ 17 of 24 stitches")
  expect dawn.ends_with("Type next for another garden, again, or quit.")
  expect game.say("next") == other.say("wild 1")
  expect game.say("next") == other.say("wild 2")
}

test "running in a straight line loses The Long Border" {
  set_time_limit(120s)
  var game = TestGame()
  _ = game.say("garden 6")
  for line in each("e 3,e 1,e 2", "e 3,e 2,e 1", "e 3,e 3", "e 3,e 1,e 1,e 1").split(',') {
    expect game.say(line).contains("\nYou run ")
  }

  expect game.say("sleep").contains("FROST WINS")
}
