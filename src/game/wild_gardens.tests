// Opening and playing the wild gardens.
import ../game { TestGame }
import ./checker { printed_squares, shows_frost }

test "a wild garden's pages give its number and its grade" {
  set_time_limit(120s)
  (number, grade, goal, frosts) = each(
    (1, "Hardy", "2 of 3", 2),
    (333, "Hardy", "2 of 3", 2),
    (334, "Half-hardy", "3 of 5", 3),
    (666, "Half-hardy", "3 of 5", 3),
    (667, "Tender", "4 of 7", 4),
    (999, "Tender", "4 of 7", 4),
  )
  var game = TestGame()
  page = game.say("wild {number}")
  expect page.lines()[2].starts_with("│ WILD GARDEN  ")
    and page.lines()[2].contains(" No. {number} │")
  expect page.lines()[3].starts_with("│ {grade}. ")
  expect page.contains("save {goal}")
    and printed_squares(page).count(cell => shows_frost(cell)) == frosts
  expect page.contains("24 on you + 0 on the ground") and page.contains("12 turns left")
  dawn = game.say("sleep")
  expect dawn.contains("FROST WINS") and dawn.contains(" Wild Garden {number} │")
}

test "a number gives the same wild garden, whatever was played before" {
  var game = TestGame()
  pages = ["wild 500", "wait", "again", "garden 2", "sleep", "WILD500"].map(line => game.say(line))
  expect pages[0] == pages[2] and pages[0] == pages[5]
}

test "wild with a wrong number, or with none, changes nothing" {
  var game = TestGame(:wild(3))
  _ = game.say("wait")
  for digits in ["0", "1000", "9223372036854775807", "99999999999999999999999"] {
    expect game.say("wild {digits}") == "Wild gardens are numbered 1 to 999."
  }

  expect game.say("wild").lines() == [
    "  1 to 333    Hardy       3 seedlings, 2 squares of frost",
    "  334 to 666  Half-hardy  5 seedlings, 3 squares of frost",
    "  667 to 999  Tender      7 seedlings, 4 squares of frost",
    "Type wild and a number, as in wild 37.",
  ]
  page = game.say("look")
  expect page.contains("WILD GARDEN") and page.contains("No. 3 ") and page.contains("11 turns left")
}

test "garden and a number leads from a wild garden back to the six" {
  var game = TestGame(:wild(3))
  expect game.say(each("garden 0", "garden 7"))
    == "Gardens are numbered 1 to 6. Type gardens to see them, or wild for more."
  expect game.say("garden 3").contains("THE FOUR WINDS")
  expect game.say("next").contains("THE TWO GATES")
}

test "wild garden 999 is the last" {
  var game = TestGame(:wild(999))
  _ = game.follow_almanac()
  dawn = game.say("sleep")
  expect dawn.contains("YOU WIN") and dawn.contains("\nThat was the last garden.")
  before = game.say("look")
  expect game.respond("next") == :refused(["Wild gardens are numbered 1 to 999."])
  expect game.say("look") == before and before.contains("YOU WIN")
}
