// The gardens, from the easiest to the hardest.
import ./layout
import ./night { Night }

// `almanac` is a way to win, as the player would type it, after which the lamb can sleep.
// src/blizzard.stet proves that it wins whatever Frost does.
pub table Garden | title: Str        | blurb: Str                      | almanac: Str {
  nursery_row    | "The Nursery Row" | "An easy sort for beginners."   | "e3 e1 s2 w4 n1"
  cross_walls    | "The Cross Walls" | "Does well against old stone."  | "n2 n3 w2 s1 w2 s1 s1"
  four_winds     | "The Four Winds"  | "Quick to bolt. Do not dawdle." | "s3 s3 w4 n4 e3"
  two_gates      | "The Two Gates"   | "May be lifted and replanted."  | "w3 z z z z k3 e3"
  sundial        | "The Sundial"     | "Allow plenty of room."         | "n3 e3 e4 s3 w5 n2"
  long_border    | "The Long Border" | "A heavy feeder. Takes it all." | "e3 e3 s4 w2 w5 n2 e4"
}

// layout.parse says what the marks mean.
fn Garden.plan(self) -> Str {
  match self {
    :nursery_row => """
      *.........*
      ...........
      ...........
      ...@.......
      ....PBT....
      ...........
      ...........
      """
    :cross_walls => """
      *....#.....
      .....#.....
      .......D...
      ##....L..##
      .....RCM...
      .....#.....
      .....#..@.*
      """
    :four_winds => """
      *......@..*
      ..#..O..#..
      ...........
      ....B.T....
      ....P.G....
      ..#.FS..#..
      *.........*
      """
    :two_gates => """
      ...#*......
      ...######..
      *.....@...#
      ###R#####C#
      ....D...T..
      .........M.
      ...........
      """
    :sundial => """
      *.........*
      ...........
      ....FLOG.R.
      ....S#B....
      .@.........
      ...........
      *.........*
      """
    :long_border => """
      *....*....*
      ...........
      ....@......
      .........T.
      .#......C#.
      D...PBMS...
      ...........
      """
  }
}

pub fn Garden.at_midnight(self) -> Night {
  Night.new(layout.parse(@plan()) catch e { panic("{@title} has a bad plan: {e}") })
}

// The player knows the gardens by number, from 1.
pub fn Garden.number(self) -> Int { Int(self) + 1 }

pub fn Garden.from_number(number: Int?) -> Garden? {
  Garden.all.first_where(garden => garden.number() == number)
}
