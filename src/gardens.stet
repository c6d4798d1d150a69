// The gardens: six that were laid out by hand, from the easiest to the hardest, and the wild ones.
import ./commands { Order }
import ./grades { Grade, WildNumber }
import ./layout { Layout }
import ./night { Distance, Night }
import ./wild

pub type Garden = tended(Tended) | wild(WildNumber)

pub table Tended | title: Str        | blurb: Str {
  nursery_row    | "The Nursery Row" | "An easy sort for beginners."
  cross_walls    | "The Cross Walls" | "Does well against old stone."
  four_winds     | "The Four Winds"  | "Quick to bolt. Do not dawdle."
  two_gates      | "The Two Gates"   | "May be lifted and replanted."
  sundial        | "The Sundial"     | "Allow plenty of room."
  long_border    | "The Long Border" | "A heavy feeder. Takes it all."
}

// A way to win, after which the lamb can sleep. src/winnable.stet proves that it wins whatever
// Frost does.
pub fn Tended.almanac(self) -> List<Order> {
  match self {
    :nursery_row => [east(3), east(1), south(2), west(4), north(1)]
    :cross_walls => [north(2), north(3), west(2), south(1), west(2), south(1), south(1)]
    :four_winds => [south(3), south(3), west(4), north(4), east(3)]
    :two_gates => [west(3), :wait, :wait, :wait, :wait, :knit(3), east(3)]
    :sundial => [north(3), east(3), east(4), south(3), west(5), north(2)]
    :long_border => [east(3), south(2), west(3), west(2), south(2), east(5)]
  }
}

fn north(distance: Distance) -> Order { :go(:north, distance) }
fn east(distance: Distance) -> Order { :go(:east, distance) }
fn south(distance: Distance) -> Order { :go(:south, distance) }
fn west(distance: Distance) -> Order { :go(:west, distance) }

// layout.parse says what the marks mean.
fn Tended.plan(self) -> Str {
  match self {
    :nursery_row => """
      *.........*
      ...........
      ...........
      ...@.......
      ....PBT....
      ...........
      ...........
      """
    :cross_walls => """
      *....#.....
      .....#.....
      .......D...
      ##....L..##
      .....RCM...
      .....#.....
      .....#..@.*
      """
    :four_winds => """
      *......@..*
      ..#..O..#..
      ...........
      ....B.T....
      ....P.G....
      ..#.FS..#..
      *.........*
      """
    :two_gates => """
      ...#*......
      ...######..
      *.....@...#
      ###R#####C#
      ....D...T..
      .........M.
      ...........
      """
    :sundial => """
      *.........*
      ...........
      ....FLOG.R.
      ....S#B....
      .@.........
      ...........
      *.........*
      """
    :long_border => """
      *....*....*
      ...........
      ....@......
      .........T*
      .#......C#.
      D...PBMS#..
      ...........
      """
  }
}

fn Tended.layout(self) -> Layout {
  layout.parse(@plan()) catch e { panic("{@title} has a bad plan: {e}") }
}

pub fn Tended.at_midnight(self) -> Night { Night.new(@layout()) }

// Returns the layout and the almanac, which a wild garden works out together.
pub fn Garden.lay_out(self) -> (Layout, List<Order>) {
  match self {
    :tended(tended) => (tended.layout(), tended.almanac())
    :wild(number) => {
      laid = wild.lay_out(number)
      (laid.layout, laid.almanac)
    }
  }
}

// The claims compare each Plot with this, which is never chilled.
pub fn Garden.at_midnight(self) -> Night { Night.new(@lay_out().0) }

// The packet prints this beside the number.
pub fn Garden.title(self) -> Text {
  match self {
    :tended(tended) => tended.title
    :wild(_) => "Wild Garden"
  }
}

// Unlike a title, this is different for every garden.
pub fn Garden.full_name(self) -> Text {
  if self is :wild(number) { "{@title()} {number}" } else { @title() }
}

pub fn Garden.blurb(self) -> Text {
  match self {
    :tended(tended) => tended.blurb
    :wild(number) => "{Grade.of(number).title}. Sows itself freely."
  }
}

// The player knows each kind of garden by number, from 1.
pub fn Garden.number(self) -> Int {
  match self {
    :tended(tended) => Int(tended) + 1
    :wild(number) => number
  }
}

pub fn Garden.from_number(number: Int?) -> Garden? {
  :tended(try Tended.all.first_where(tended => Int(tended) + 1 == number))
}

pub fn Garden.from_wild_number(number: Int?) -> Garden? { :wild(try WildNumber.of(try number)) }

// The wild gardens follow the six. Returns none for the last of them.
pub fn Garden.next(self) -> Garden? {
  match self {
    :tended(_) => Garden.from_number(@number() + 1) else Garden.wild(1)
    :wild(number) => Garden.from_wild_number(number + 1)
  }
}
