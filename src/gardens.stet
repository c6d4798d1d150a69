// The gardens: six that were laid out by hand, from the easiest to the hardest, and the wild ones.
import ./grades { Grade, WildNumber }
import ./layout
import ./night { Night }
import ./wild

pub type Garden = tended(Tended) | wild(WildNumber)

// `almanac` is a way to win, as the player would type it, after which the lamb can sleep.
// src/winnable.stet proves that it wins whatever Frost does.
pub table Tended | title: Str        | blurb: Str                      | almanac: Str {
  nursery_row    | "The Nursery Row" | "An easy sort for beginners."   | "e3 e1 s2 w4 n1"
  cross_walls    | "The Cross Walls" | "Does well against old stone."  | "n2 n3 w2 s1 w2 s1 s1"
  four_winds     | "The Four Winds"  | "Quick to bolt. Do not dawdle." | "s3 s3 w4 n4 e3"
  two_gates      | "The Two Gates"   | "May be lifted and replanted."  | "w3 z z z z k3 e3"
  sundial        | "The Sundial"     | "Allow plenty of room."         | "n3 e3 e4 s3 w5 n2"
  long_border    | "The Long Border" | "A heavy feeder. Takes it all." | "e3 s2 w3 w2 s2 e5"
}

// layout.parse says what the marks mean.
fn Tended.plan(self) -> Str {
  match self {
    :nursery_row => """
      *.........*
      ...........
      ...........
      ...@.......
      ....PBT....
      ...........
      ...........
      """
    :cross_walls => """
      *....#.....
      .....#.....
      .......D...
      ##....L..##
      .....RCM...
      .....#.....
      .....#..@.*
      """
    :four_winds => """
      *......@..*
      ..#..O..#..
      ...........
      ....B.T....
      ....P.G....
      ..#.FS..#..
      *.........*
      """
    :two_gates => """
      ...#*......
      ...######..
      *.....@...#
      ###R#####C#
      ....D...T..
      .........M.
      ...........
      """
    :sundial => """
      *.........*
      ...........
      ....FLOG.R.
      ....S#B....
      .@.........
      ...........
      *.........*
      """
    :long_border => """
      *....*....*
      ...........
      ....@......
      .........T*
      .#......C#.
      D...PBMS#..
      ...........
      """
  }
}

pub fn Tended.at_midnight(self) -> Night {
  Night.new(layout.parse(@plan()) catch e { panic("{@title} has a bad plan: {e}") })
}

pub fn Garden.at_midnight(self) -> Night {
  match self {
    :tended(tended) => tended.at_midnight()
    :wild(number) => Night.new(wild.lay_out(number).layout)
  }
}

pub fn Garden.almanac(self) -> Text {
  match self {
    :tended(tended) => tended.almanac
    :wild(number) => wild.lay_out(number).almanac
  }
}

// The packet prints this beside the number.
pub fn Garden.title(self) -> Text {
  match self {
    :tended(tended) => tended.title
    :wild(_) => "Wild Garden"
  }
}

// Unlike a title, this is different for every garden.
pub fn Garden.full_name(self) -> Text {
  if self is :wild(number) { "{@title()} {number}" } else { @title() }
}

pub fn Garden.blurb(self) -> Text {
  match self {
    :tended(tended) => tended.blurb
    :wild(number) => "{Grade.of(number).title}. Sows itself freely."
  }
}

// The player knows each kind of garden by number, from 1.
pub fn Garden.number(self) -> Int {
  match self {
    :tended(tended) => Int(tended) + 1
    :wild(number) => number
  }
}

pub fn Garden.from_number(number: Int?) -> Garden? {
  :tended(try Tended.all.first_where(tended => Int(tended) + 1 == number))
}

pub fn Garden.from_wild_number(number: Int?) -> Garden? { :wild(try WildNumber.of(try number)) }

// The wild gardens follow the six. Returns none for the last of them.
pub fn Garden.next(self) -> Garden? {
  match self {
    :tended(_) => Garden.from_number(@number() + 1) else Garden.wild(1)
    :wild(number) => Garden.from_wild_number(number + 1)
  }
}
