// Chilling a garden and playing it, and then the chills that are refused.
import ../board
import ../fixtures
import ../game { TestGame }
import ../gardens { Garden }
import ../help
import ./checker { printed_squares }

const sleep_would_win = "You could sleep all night and win with frost there. Try another square."

// Names the squares that a page draws as `***`.
fn frost_on(page: Str) -> Text {
  var names = List<Text>()
  for at, cell in printed_squares(page) {
    if cell == "***" { names.push(board.name(at)) }
  }

  names.join(" ")
}

test "a chilled garden is drawn, won and named" {
  var game = TestGame()
  page = game.say("chill f1")
  expect frost_on(page) == "a1 f1 k1" and page.lines()[3].starts_with("│ Chilled at f1.  ")
  for text in [
    "24 on you + 0 on the ground",
    "12 turns left",
    "Pea      5 away",
    "Bean     4 away",
    "Tomato   5 away",
  ] {
    expect page.contains(text)
  }

  dawn = game.say_all(["e 3", "e 1", "s 2", "w 4", "n 1", "sleep"])[5]
  for text in ["YOU WIN", "╌ 3 of 3", "╌ 11 of 24 stitches", " The Nursery Row, chilled at f1 │"] {
    expect dawn.contains(text)
  }
}

test "again restarts the chilled garden, and so does the same chill after dawn" {
  set_time_limit(120s)
  var game = TestGame()
  pages = game.say_all(["chill f1", "e 3", "wait", "again", "sleep", "CHILL F1"])
  expect pages[0] == pages[3] and pages[0] == pages[5]
}

test "another chill takes the place of the first" {
  var game = TestGame()
  opening = game.opening()
  page = game.say_all(["chill f1", "chill k5"])[1]
  expect frost_on(page) == "a1 k1 k5"
  for text in ["Chilled at k5.", "Pea      6 away", "Bean     5 away", "Tomato   4 away"] {
    expect page.contains(text)
  }

  expect opening == help.rules + "\n" + game.say("garden 1")
}

test "a wild garden can be chilled, and the next one isn't" {
  set_time_limit(120s)
  var game = TestGame(), other = TestGame()
  page = game.say_all(["wild 37", "chill k4"])[1]
  expect page.contains("WILD GARDEN") and page.contains("No. 37 ")
  expect page.lines()[3].starts_with("│ Chilled at k4.  ") and frost_on(page) == "k1 k4 a6"
  dawn = game.say_all(["s 3", "s 1", "e 3", "n 3", "w 2", "sleep"])[5]
  expect dawn.contains("YOU WIN") and dawn.contains(" Wild Garden 37, chilled at k4 │")
  expect game.say("next") == other.say("wild 38")
}

test "wild garden 1 follows a chilled Long Border, with its own blurb" {
  set_time_limit(120s)
  var game = TestGame(:tended(:long_border)), other = TestGame()
  expect game.say("chill b1").contains("Chilled at b1.")
  page = game.say("next")
  expect page == other.say("wild 1")
    and page.lines()[3].starts_with("│ Hardy. Sows itself freely. ")
}

test "the last garden keeps its chill when next is refused" {
  set_time_limit(120s)
  var game = TestGame()
  dawn = game.say_all(["wild 999", "chill j1", "w 1", "s 2", "e 3", "n 4", "w 3", "sleep"])[7]
  for text in ["YOU WIN", "╌ 4 of 7", "╌ 13 of 24 stitches"] { expect dawn.contains(text) }
  expect dawn.ends_with("\nThat was the last garden. Type again, gardens or quit.")
  expect game.say("next") == "Wild gardens are numbered 1 to 999."
  page = game.say("again")
  expect page.contains("Chilled at j1.") and page.contains("12 turns left")
}

test "a garden that's opened after a chill is unchilled" {
  var game = TestGame(:wild(37)), other = TestGame(:wild(37))
  expect game.say("chill k4").contains("Chilled")
  line = each("next", "garden 3", "wild 37")
  expect game.say(line) == other.say(line) and game == other
}

test "a square that Frost took in the night can be chilled" {
  var game = TestGame()
  pages = game.say_all(["e 3", "wait", "chill c1"])
  expect pages[0].contains("spreads to b1.") and pages[1].contains("spreads to c1.")
  expect frost_on(pages[2]) == "a1 c1 k1"
    and printed_squares(pages[2])[fixtures.square("d4")] == " @ "
  expect pages[2].contains("24 on you + 0 on the ground") and pages[2].contains("12 turns left")
}

test "an almanac that waits and knits is the same after a chill that it outlasts" {
  var game = TestGame()
  for line in ["garden 4", "chill a1"] {
    expect game.say(line).contains("THE TWO GATES")
    expect game.read_almanac() == "w3, wait, wait, wait, wait, k3, e3"
  }
}

test "a chill's new almanac lasts until another garden is opened" {
  var game = TestGame()
  _ = game.say("chill a5")
  expect game.read_almanac() == "s3, e3, e3, n3, w5"
  _ = game.follow_almanac()
  dawn = game.say("sleep")
  for text in ["YOU WIN", "╌ 3 of 3", "╌ 17 of 24 stitches"] { expect dawn.contains(text) }
  expect game.read_almanac() == "s3, e3, e3, n3, w5"
  _ = game.say("garden 1")
  expect game.read_almanac() == "e3, e1, s2, w4, n1"
}

test "a chill that the old moves still win is allowed" {
  set_time_limit(120s)
  var game = TestGame()
  dawn = game.say_all(["garden 3", "chill b1", "s 3", "s 3", "w 4", "n 4", "e 3", "sleep"])[7]
  expect dawn.contains("YOU WIN") and dawn.contains(" The Four Winds, chilled at b1 │")
}

test "where a chill spoils the old way, typing the almanac's new one wins" {
  set_time_limit(120s)
  (garden, name) =
    each((Garden.tended(:nursery_row), "a4"), (:tended(:cross_walls), "a7"), (:wild(41), "e7"))
  var game = TestGame(garden)
  old_page = game.say("almanac")
  page = game.say_all(["chill {name}", "wait", "again", "almanac"])[3]
  expect page != old_page
  for reply in game.follow_almanac() { expect reply.contains("\nYou run ") }
  expect game.say("look").contains("Enough are out of Frost's reach.")
  expect game.say("sleep").contains("YOU WIN.")
}

test "a chill that one move and then sleep would win is allowed" {
  set_time_limit(120s)
  var game = TestGame()
  pages = game.say_all(["wild 833", "chill a7", "n 1", "sleep"])
  expect pages[1].contains("Chilled at a7.")
  for text in ["YOU WIN", "╌ 4 of 7", "╌ 1 of 24 stitches"] { expect pages[3].contains(text) }
}

test "chill needs a square beside the wall" {
  var game = TestGame()
  _ = game.say_all(["garden 2", "wait"])
  for line in ["chill", "chill f4", "chill l1", "chill a8", "chill frost"] {
    expect game.say(line) == "Name a square beside the wall, as in chill f1."
  }

  page = game.say("look")
  expect page.contains("THE CROSS WALLS") and page.contains("11 turns left")
  expect not page.contains("Chilled")
}

test "chill needs a square that's bare at midnight" {
  var game = TestGame()
  _ = game.say_all(["garden 2", "n 2"])
  for line in ["chill f1", "chill a1", "chill i7"] {
    expect game.say(line) == "That square isn't bare at midnight."
  }

  expect game.say_all(["garden 6", "chill a6"])[1] == "That square isn't bare at midnight."
}

test "a stone away from the wall is refused for where it is, and frost beside it for what it is" {
  var game = TestGame(:tended(:long_border))
  expect game.say("chill i6") == "Name a square beside the wall, as in chill f1."
  expect game.say("chill k4") == "That square isn't bare at midnight."
}

test "a chill with no sure way is refused for that, even if sleeping would win" {
  (garden, name) = each((Garden.tended(:nursery_row), "e7"), (:wild(30), "c1"), (:wild(444), "e1"))
  var game = TestGame(garden)
  expect game.say("chill {name}")
    == "The almanac knows no sure way to win with frost there. Try another square."
}

test "a chill that sleeping would win is refused" {
  set_time_limit(120s)
  (number, name) = each((751, "d7"), (431, "k7"), (444, "k1"))
  var game = TestGame()
  midnight = game.say("wild {number}")
  expect game.say("chill {name}") == sleep_would_win
  expect game.say("look") == midnight and midnight.contains("12 turns left")
}

test "a chill that's refused leaves the night, and the chill before it" {
  var game = TestGame()
  _ = game.say_all(["chill f1", "e 3"])
  before = game
  (line, reason) = each(
    ("chill b2", "Name a square beside the wall, as in chill f1."),
    ("chill a1", "That square isn't bare at midnight."),
    ("chill e7", "The almanac knows no sure way to win with frost there. Try another square."),
  )
  expect game.say(line) == reason and game == before
}

test "a chill that sleeping would win leaves the night, and the chill before it" {
  set_time_limit(120s)
  var game = TestGame()
  pages = game.say_all(["wild 751", "chill c7", "wait", "chill d7", "look", "again", "sleep"])
  expect pages[3] == sleep_would_win
  expect pages[4].contains("Chilled at c7.") and pages[4].contains("11 turns left")
  expect pages[6].contains("FROST WINS") and pages[6].contains(" Wild Garden 751, chilled at c7 │")
}

test "a chill that's refused at dawn leaves the chilled garden's last page" {
  set_time_limit(120s)
  var game = TestGame()
  pages = game.say_all(["chill f1", "sleep", "chill a1", "look"])
  expect pages[1].contains("FROST WINS") and pages[2] == "That square isn't bare at midnight."
  expect pages[3].contains(" 0 turns left") and pages[3].contains("The Nursery Row, chilled at f1")
}
