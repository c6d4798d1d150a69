// Helpers for the tests of the game, which are in src/game/, a file to each subject.

// A game that's played by typing lines, and reading what it prints.
pub type TestGame { game: Game }

pub fn TestGame.new(garden: Garden = :tended(:nursery_row)) -> TestGame {
  TestGame { game: Game.new(Plot.unchilled(garden)) }
}

// Takes up a night that needn't have begun in this garden.
pub fn TestGame.at(night: Night, garden: Garden = :tended(:nursery_row)) -> TestGame {
  TestGame { game: Game { plot: Plot.unchilled(garden), night } }
}

pub fn TestGame.night(self) -> Night { @game.night }
pub fn TestGame.prompt(self) -> Text { @game.prompt() }
pub fn TestGame.opening(self) -> Text { printed(:lines(@game.opening())) }
pub fn TestGame.respond(edit self, line: Str) -> Reply { @game.respond(line) }
pub fn TestGame.say(edit self, line: Str) -> Text { printed(@respond(line)) }
pub fn TestGame.say_all(edit self, lines: [Str]) -> List<Text> { lines.map(line => @say(line)) }

// Asks for the almanac, and returns the line that lists its moves.
pub fn TestGame.read_almanac(edit self) -> Text { @say("almanac").lines()[1].trim() }

// Types each of the almanac's moves, and returns the replies.
pub fn TestGame.follow_almanac(edit self) -> List<Text> {
  way = @read_almanac()
  @say_all(way.split(',').list())
}

// Every reply that the tests see comes through here, and has to fit the screen.
pub fn printed(reply: Reply) -> Text {
  text: Text = match reply {
    :lines(lines) | :refused(lines) => lines.join("\n")
    :goodbye => ""
  }

  expect text.lines().filter(line => line.char_count() > 80) == []
  text
}
