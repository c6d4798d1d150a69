import ./board
import ./fixtures
import ./game/checker { play_and_check, printed_squares, shows_frost }

// A game that's played by typing lines, and reading what it prints.
pub type TestGame { game: Game }

pub fn TestGame.new(garden: Garden = :tended(:nursery_row)) -> TestGame {
  TestGame { game: Game.new(garden) }
}

// Takes up a night that needn't have begun in this garden.
pub fn TestGame.at(night: Night, garden: Garden = :tended(:nursery_row)) -> TestGame {
  TestGame { game: Game { garden, night } }
}

pub fn TestGame.night(self) -> Night { @game.night }
pub fn TestGame.prompt(self) -> Text { @game.prompt() }
pub fn TestGame.opening(self) -> Text { printed(:lines(@game.opening())) }
pub fn TestGame.respond(edit self, line: Str) -> Reply { @game.respond(line) }
pub fn TestGame.say(edit self, line: Str) -> Text { printed(@respond(line)) }
pub fn TestGame.say_all(edit self, lines: [Str]) -> List<Text> { lines.map(line => @say(line)) }

// Types each move on the almanac's page, and returns the replies.
pub fn TestGame.follow_almanac(edit self) -> List<Text> {
  page = @say("almanac")
  @say_all(page.lines()[1].split(',').list())
}

// Every reply that the tests see comes through here, and has to fit the screen.
pub fn printed(reply: Reply) -> Text {
  text: Text = match reply {
    :lines(lines) | :refused(lines) => lines.join("\n")
    :goodbye => ""
  }

  expect text.lines().filter(line => line.char_count() > 80) == []
  text
}

test "a refused move says why, and takes no turn" {
  var game = TestGame()
  expect game.say("e 4") == "At your size you can only go 3 squares in a turn."
  expect game.say("knit") == "You only have 0 on the ground to knit up."
  expect game.say("baa").starts_with("That isn't something a lamb can do.")
  expect game.night().turns_left == 12
}

test "a refusal gives the lamb's real dash, and the wool that it really has out" {
  spent = each(0..24)
  var game = TestGame.at(fixtures.night_with(24 - spent))
  expect game.say("e 99") == "At your size you can only go {3 + spent / 6} squares in a turn."
  expect game.say("knit 99") == "You only have {spent} on the ground to knit up."
}

test "a blocked run names what's in the way" {
  (plan, reason) = each(
    ("..........@", "You would run into the garden wall."),
    ("@#", "There's a stone in the way."),
    ("@P", "You would trample a seedling."),
    ("@*", "You can't run over frost."),
  )
  var game = TestGame.at(fixtures.night_in(plan))
  expect game.say("e") == reason
}

test "Frost passes when it's shut in" {
  var game = TestGame.at(fixtures.night_in("*@.P"))
  play_and_check(edit game, ["e", "wait"])
  expect game.say("sleep")
    .contains("and sleep.\nFrost feels along the wool, and finds nowhere to go.\n\n")
}

test "knitting brings parts back" {
  var game = TestGame()
  _ = game.say("e")
  expect game.say("w").contains("You knit up 3 stitches. You get back your tail.")
}

test "a run tells every part that it costs" {
  var game = TestGame.at(fixtures.night_with(18))
  expect game.say("e 3").contains("You run 3 east. You lose an ear and a hind leg.\n")
}

test "news that's too long for a line goes on to the next" {
  var game = TestGame()
  for line in ["w 2", "n", "e", "e", "e", "s", "w"] { _ = game.say(line) }
  expect game.say("e").contains(
    "\nYou knit up 5 stitches. You get back your chest, the other ear, your topknot and\nyour face.\n"
  )
}

test "the reply to any move, by a lamb of any size, fits in 80 columns" {
  set_time_limit(120s)
  stitches = each(1..=24)
  night = fixtures.night_with(stitches)
  expect night.stitches == stitches
  for word in ["n", "e", "s", "w", "knit"] {
    for distance in 1..=7 {
      var game = TestGame.at(night)
      expect game.say("{word} {distance}").lines().all(line => line.char_count() <= 80)
    }
  }
}

test "the rules that open the game fit in 80 columns" { _ = TestGame().opening() }

// Plays a night through, and keeps the game as it stands each time that it has a new prompt.
fn stages_of(garden: Garden, way: Str) -> List<TestGame> {
  var game = TestGame(garden)
  var stages: List<TestGame> = [game]
  words = way.words().list()
  for turn in 0..12 {
    _ = game.say(words.get(turn) else "wait")
    if stages.all(stage => stage.prompt() != game.prompt()) { stages.push(game) }
  }

  stages
}

test "the reply to any command, at any stage of a night won or lost, fits in 80 columns" {
  set_time_limit(120s)
  garden = each(fixtures.sample_gardens)
  stages = stages_of(garden, each(garden.almanac(), ""))
  expect stages[stages.size - 1].night().is_dawn()
  for stage in stages {
    for word in "n e s w knit wait sleep look help almanac again next garden wild quit baa".words() {
      for number in ["", "1", "99"] {
        var game = copy stage
        _ = game.say("{word} {number}")
      }
    }

    for name in ["", "a1", "b1", "f4", "f7"] {
      var game = copy stage
      _ = game.say("chill {name}")
    }
  }
}

test "there are no moves after dawn" {
  var game = TestGame()
  expect game.say("sleep").contains("FROST WINS.")
  expect game.say(each("n", "wait", "sleep")).starts_with("The night is over.")
}

test "a move after a lost night is refused in 80 columns" {
  var game = TestGame()
  _ = game.say("sleep")
  expect game.say("e").lines() == [
    "The night is over. Type again to try once more, almanac for a way to win,",
    "gardens, or quit.",
  ]
}

test "asking for a page takes no turn" {
  var game = TestGame()
  _ = game.say("e")
  before = game
  (line, heading) = each(
    ("look", "THE NURSERY ROW"),
    ("help", "THE LAMB AND THE FROST"),
    ("almanac", "The almanac says"),
    ("gardens", "1  The Nursery Row"),
    ("wild", "Half-hardy"),
  )
  page = game.say(line)
  expect page.contains(heading) and game == before
  expect page.lines().all(row => row.char_count() <= 80)
}

// src/help.tests checks what the rules say.
test "help prints the whole of the rules" {
  var game = TestGame()
  expect game.say("help") == help.rules
}

test "sleeping is waiting until dawn, and tells each of Frost's moves" {
  set_time_limit(120s)
  var sleeper = TestGame()
  _ = sleeper.say("e")
  var waiter = copy sleeper
  page = sleeper.say("sleep")
  for _ in 0..11 {
    news = waiter.say("wait").lines().filter(line => line.starts_with("Frost "))
    expect news.size == 1 and page.contains(news[0])
  }

  expect sleeper == waiter
}

test "the printed rules give the real numbers" {
  expect night.fleece == 24 and night.turns_in_a_night == 12 and frost.moves_ahead == 2 * 3
  spent = each(0..24)
  expect night.dash(24 - spent) == 3 + spent / 6
}

test "the player can move between gardens, and start again" {
  var game = TestGame()
  expect game.say("gardens").contains("6  The Long Border")
  expect game.say("next").contains("THE CROSS WALLS")
  _ = game.say("n")
  expect game.say("again").contains("12 turns left") and game.night().stitches == 24
  expect game.say("garden 6").contains("THE LONG BORDER")
  expect game.say("garden 7").starts_with("Gardens are numbered 1 to 6.")
  expect game.say("next").contains("WILD GARDEN                         No. 1")
  expect game.say("next").contains("WILD GARDEN                         No. 2")
  _ = game.say("wait")
  expect game.say("again").contains("12 turns left") and game == TestGame(:wild(2))
}

test "garden with any other digits is told the right ones" {
  var game = TestGame(:tended(:four_winds))
  expect game.say("garden {each("0", "00", "7", "9223372036854775807", "99999999999999999999999")}")
    == "Gardens are numbered 1 to 6. Type gardens to see them, or wild for more."
  expect game == TestGame(:tended(:four_winds))
}

test "the packet and the sowing instructions name the garden that was asked for" {
  number = each(1..=6)
  title = gardens.Tended.all[number - 1].title
  var game = TestGame()
  heading = game.say("garden {number}").lines()[2]
  expect heading.contains(title.upper_ascii()) and heading.contains("No. {number} ")
  expect game.say("sleep").contains("{title} │")
}

test "a wild garden's pages give its number and its grade" {
  set_time_limit(120s)
  (number, grade, goal, frosts) = each(
    (1, "Hardy", "2 of 3", 2),
    (333, "Hardy", "2 of 3", 2),
    (334, "Half-hardy", "3 of 5", 3),
    (666, "Half-hardy", "3 of 5", 3),
    (667, "Tender", "4 of 7", 4),
    (999, "Tender", "4 of 7", 4),
  )
  var game = TestGame()
  page = game.say("wild {number}")
  expect page.lines()[2].starts_with("│ WILD GARDEN  ")
    and page.lines()[2].contains(" No. {number} │")
  expect page.lines()[3].starts_with("│ {grade}. ")
  expect page.contains("save {goal}")
    and printed_squares(page).count(cell => shows_frost(cell)) == frosts
  expect page.contains("24 on you + 0 on the ground") and page.contains("12 turns left")
  dawn = game.say("sleep")
  expect dawn.contains("FROST WINS") and dawn.contains(" Wild Garden {number} │")
}

test "a number gives the same wild garden, whatever was played before" {
  var game = TestGame()
  pages = ["wild 500", "wait", "again", "garden 2", "sleep", "WILD500"].map(line => game.say(line))
  expect pages[0] == pages[2] and pages[0] == pages[5]
}

test "wild garden 999 is the last" {
  var game = TestGame(:wild(999))
  _ = game.follow_almanac()
  dawn = game.say("sleep")
  expect dawn.contains("YOU WIN") and dawn.contains("\nThat was the last garden.")
  before = game.say("look")
  expect game.respond("next") == :refused(["Wild gardens are numbered 1 to 999."])
  expect game.say("look") == before and before.contains("YOU WIN")
}

test "The Long Border has its name, its lamb and its seven seedlings" {
  var game = TestGame()
  page = game.say("garden 6")
  for text in ["THE LONG BORDER", "A heavy feeder. Takes it all.", "save 4 of 7"] {
    expect page.contains(text)
  }

  squares = printed_squares(page)
  expect "e3 j4 i5 a6 e6 f6 g6 h6".words().map(name => squares[fixtures.square(name)]).join("")
    == " @  T  C  D  P  B  M  S "
}

test "the almanac wins The Long Border, and the wild gardens come next" {
  set_time_limit(120s)
  var game = TestGame(:tended(:long_border)), other = TestGame()
  _ = game.follow_almanac()
  dawn = game.say("sleep")
  expect dawn.contains("YOU WIN")
    and dawn.contains("╌ 4 of 7")
    and dawn.contains("╌ 17 of 24 stitches")
  expect dawn.ends_with("Type next for another garden, again, or quit.")
  expect game.say("next") == other.say("wild 1")
  expect game.say("next") == other.say("wild 2")
}

test "running in a straight line loses The Long Border" {
  set_time_limit(120s)
  var game = TestGame()
  _ = game.say("garden 6")
  for line in each("e 3,e 1,e 2", "e 3,e 2,e 1", "e 3,e 3", "e 3,e 1,e 1,e 1").split(',') {
    expect game.say(line).contains("\nYou run ")
  }

  expect game.say("sleep").contains("FROST WINS")
}

test "a seedling that's alive at dawn is saved, though nothing loops it" {
  var game = TestGame(:tended(:two_gates))
  for word in "z z w3 z z z z k3".words() { _ = game.say(word) }
  expect game.say("sleep").contains("YOU WIN") and game.night().stitches == 24
}

test "wild with a wrong number, or with none, changes nothing" {
  var game = TestGame(:wild(3))
  _ = game.say("wait")
  for digits in ["0", "1000", "9223372036854775807", "99999999999999999999999"] {
    expect game.say("wild {digits}") == "Wild gardens are numbered 1 to 999."
  }

  expect game.say("wild").lines() == [
    "  1 to 333    Hardy       3 seedlings, 2 squares of frost",
    "  334 to 666  Half-hardy  5 seedlings, 3 squares of frost",
    "  667 to 999  Tender      7 seedlings, 4 squares of frost",
    "Type wild and a number, as in wild 37.",
  ]
  page = game.say("look")
  expect page.contains("WILD GARDEN") and page.contains("No. 3 ") and page.contains("11 turns left")
}

test "garden and a number leads from a wild garden back to the six" {
  var game = TestGame(:wild(3))
  expect game.say(each("garden 0", "garden 7"))
    == "Gardens are numbered 1 to 6. Type gardens to see them, or wild for more."
  expect game.say("garden 3").contains("THE FOUR WINDS")
  expect game.say("next").contains("THE TWO GATES")
}

test "the rules and the list of gardens tell of wild" {
  var game = TestGame()
  expect game.say(each("help", "gardens")).contains(" wild ")
}

// Names the squares that a page draws as `***`.
fn frost_on(page: Str) -> Text {
  var names = List<Text>()
  for at, cell in printed_squares(page) {
    if cell == "***" { names.push(board.name(at)) }
  }

  names.join(" ")
}

test "a chilled garden is drawn, won and named" {
  var game = TestGame()
  page = game.say("chill f1")
  expect frost_on(page) == "a1 f1 k1" and page.lines()[3].starts_with("│ Chilled at f1.  ")
  for text in [
    "24 on you + 0 on the ground",
    "12 turns left",
    "Pea      5 away",
    "Bean     4 away",
    "Tomato   5 away",
  ] {
    expect page.contains(text)
  }

  dawn = game.say_all(["e 3", "e 1", "s 2", "w 4", "n 1", "sleep"])[5]
  for text in ["YOU WIN", "╌ 3 of 3", "╌ 11 of 24 stitches", " The Nursery Row, chilled at f1 │"] {
    expect dawn.contains(text)
  }
}

test "again restarts the chilled garden, and so does the same chill after dawn" {
  set_time_limit(120s)
  var game = TestGame()
  pages = game.say_all(["chill f1", "e 3", "wait", "again", "sleep", "CHILL F1"])
  expect pages[0] == pages[3] and pages[0] == pages[5]
}

test "another chill takes the place of the first" {
  var game = TestGame()
  opening = game.opening()
  page = game.say_all(["chill f1", "chill k5"])[1]
  expect frost_on(page) == "a1 k1 k5"
  for text in ["Chilled at k5.", "Pea      6 away", "Bean     5 away", "Tomato   4 away"] {
    expect page.contains(text)
  }

  expect opening == help.rules + "\n" + game.say("garden 1")
}

test "a wild garden can be chilled, and the next one isn't" {
  set_time_limit(120s)
  var game = TestGame(), other = TestGame()
  page = game.say_all(["wild 37", "chill k4"])[1]
  expect page.contains("WILD GARDEN") and page.contains("No. 37 ")
  expect page.lines()[3].starts_with("│ Chilled at k4.  ") and frost_on(page) == "k1 k4 a6"
  dawn = game.say_all(["s 3", "s 1", "e 3", "n 3", "w 2", "sleep"])[5]
  expect dawn.contains("YOU WIN") and dawn.contains(" Wild Garden 37, chilled at k4 │")
  expect game.say("next") == other.say("wild 38")
}

test "a garden that's opened after a chill is unchilled" {
  var game = TestGame(:wild(37)), other = TestGame(:wild(37))
  expect game.say("chill k4").contains("Chilled")
  line = each("next", "garden 3", "wild 37")
  expect game.say(line) == other.say(line) and game == other
}

test "chill needs a square beside the wall" {
  var game = TestGame()
  _ = game.say_all(["garden 2", "wait"])
  for line in ["chill", "chill f4", "chill l1", "chill a8", "chill frost"] {
    expect game.say(line) == "Name a square beside the wall, as in chill f1."
  }

  page = game.say("look")
  expect page.contains("THE CROSS WALLS") and page.contains("11 turns left")
  expect not page.contains("Chilled")
}

test "chill needs a square that's bare at midnight" {
  var game = TestGame()
  _ = game.say_all(["garden 2", "n 2"])
  for line in ["chill f1", "chill a1", "chill i7"] {
    expect game.say(line) == "That square isn't bare at midnight."
  }

  expect game.say_all(["garden 6", "chill a6"])[1] == "That square isn't bare at midnight."
}

test "a square that Frost took in the night can be chilled" {
  var game = TestGame()
  pages = game.say_all(["e 3", "wait", "chill c1"])
  expect pages[0].contains("spreads to b1.") and pages[1].contains("spreads to c1.")
  expect frost_on(pages[2]) == "a1 c1 k1"
    and printed_squares(pages[2])[fixtures.square("d4")] == " @ "
  expect pages[2].contains("24 on you + 0 on the ground") and pages[2].contains("12 turns left")
}

test "a chill that's refused leaves the night, and the chill before it" {
  var game = TestGame()
  _ = game.say_all(["chill f1", "e 3"])
  before = game
  (line, reason) = each(
    ("chill b2", "Name a square beside the wall, as in chill f1."),
    ("chill a1", "That square isn't bare at midnight."),
    ("chill e7", "The almanac knows no sure way to win with frost there. Try another square."),
  )
  expect game.say(line) == reason and game == before
}

const sleep_would_win = "You could sleep all night and win with frost there. Try another square."

test "a chill that sleeping would win is refused" {
  set_time_limit(120s)
  (number, name) = each((751, "d7"), (431, "k7"), (444, "k1"))
  var game = TestGame()
  midnight = game.say("wild {number}")
  expect game.say("chill {name}") == sleep_would_win
  expect game.say("look") == midnight and midnight.contains("12 turns left")
}

test "a chill that sleeping would win leaves the night, and the chill before it" {
  set_time_limit(120s)
  var game = TestGame()
  pages = game.say_all(["wild 751", "chill c7", "wait", "chill d7", "look", "again", "sleep"])
  expect pages[3] == sleep_would_win
  expect pages[4].contains("Chilled at c7.") and pages[4].contains("11 turns left")
  expect pages[6].contains("FROST WINS") and pages[6].contains(" Wild Garden 751, chilled at c7 │")
}

test "a chill with no sure way is refused for that, even if sleeping would win" {
  (garden, name) = each((Garden.tended(:nursery_row), "e7"), (:wild(30), "c1"), (:wild(444), "e1"))
  var game = TestGame(garden)
  expect game.say("chill {name}")
    == "The almanac knows no sure way to win with frost there. Try another square."
}

test "a chill that one move and then sleep would win is allowed" {
  set_time_limit(120s)
  var game = TestGame()
  pages = game.say_all(["wild 833", "chill a7", "n 1", "sleep"])
  expect pages[1].contains("Chilled at a7.")
  for text in ["YOU WIN", "╌ 4 of 7", "╌ 1 of 24 stitches"] { expect pages[3].contains(text) }
}

test "a chill that the old moves still win is allowed" {
  set_time_limit(120s)
  var game = TestGame()
  dawn = game.say_all(["garden 3", "chill b1", "s 3", "s 3", "w 4", "n 4", "e 3", "sleep"])[7]
  expect dawn.contains("YOU WIN") and dawn.contains(" The Four Winds, chilled at b1 │")
}

test "where a chill spoils the old way, typing the almanac's new one wins" {
  set_time_limit(120s)
  (garden, name) =
    each((Garden.tended(:nursery_row), "a4"), (:tended(:cross_walls), "a7"), (:wild(41), "e7"))
  var game = TestGame(garden)
  old_page = game.say("almanac")
  page = game.say_all(["chill {name}", "wait", "again", "almanac"])[3]
  expect page != old_page
  for reply in game.follow_almanac() { expect reply.contains("\nYou run ") }
  expect game.say("look").contains("Enough are out of Frost's reach.")
  expect game.say("sleep").contains("YOU WIN.")
}

test "typing what the almanac prints wins the garden" {
  garden = each(fixtures.sample_gardens)
  var game = TestGame(garden)
  _ = game.follow_almanac()
  expect game.say("look").contains("Enough are out of Frost's reach.")
  expect game.say("sleep").contains("YOU WIN.")
  expect game.say("look").contains("Type next") == (garden != :wild(999))
}

// Frost has a corridor of 12 or 13 squares to the pea, and 12 turns to go.
test "sleep is only promised if Frost would come too late" {
  set_time_limit(120s)
  (last_row, is_safe) = each(("##########P", false), ("#########P.", true))
  var game = TestGame.at(fixtures.night_in("*..........\n@#########.\n{last_row}"))
  expect game.say("look").contains("You can sleep") == is_safe
  expect game.say("sleep").contains("YOU WIN.") == is_safe
}

test "a lamb that's down to its last stitch can't run, but can knit" {
  var game = TestGame()
  play_and_check(edit game, ["w 2", "n", "e", "e", "e", "s", "w"])
  expect game.night().stitches == 1
  expect game.say(each("w", "w 1"))
    == "That would spend your last stitch, and the last stitch is you."

  play_and_check(edit game, ["knit"])
  expect game.night().stitches == 7
}
