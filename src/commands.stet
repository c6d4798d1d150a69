// What the player types, and the move that it asks for.
import ./board { Direction, Square }
import ./night { Distance, Move, Night, dash, is_allowed }

// A move as it's typed. With no distance, the lamb goes as far as it can.
pub type Order = go(Direction, Distance?) | knit(Distance?) | wait

pub type Command =
  | order(Order)
  | sleep
  | look
  | help
  | almanac
  | again
  | next
  | list_gardens
  | garden(Int?)  // The number is none if it's too large for an Int.
  | list_grades
  | wild(Int?)
  | chill(Square?)  // The square is none if the rest of the line doesn't name one.
  | quit

// Returns none for a line that isn't a command. A number may follow its word with no space.
pub fn parse(line: Str) -> Command? {
  typed = line.trim().lower_ascii()
  if typed.words().first() == "chill" {
    return :chill(board.square_named(typed.trim_prefix("chill").trim()))
  }

  digits_at = typed.bytes.find_where(byte => byte.is_digit()) else typed.size
  word = typed[..digits_at].trim()
  digits = typed[digits_at..]

  // Any digits ask for a garden, so that a wrong number can be told what the right ones are.
  if not digits.is_empty() and digits.bytes.all(byte => byte.is_digit()) {
    if word == "garden" { return :garden(digits.to_int()) }
    if word == "wild" { return :wild(digits.to_int()) }
  }

  number: Distance? = if digits.is_empty() { none } else { try Distance.of(try digits.to_int()) }
  match (word, number) {
    ("n" | "north" | "up", _) => :order(:go(:north, number))
    ("e" | "east" | "right", _) => :order(:go(:east, number))
    ("s" | "south" | "down", _) => :order(:go(:south, number))
    ("w" | "west" | "left", _) => :order(:go(:west, number))
    ("k" | "knit" | "back", _) => :order(:knit(number))
    ("z" | "wait", none) => :order(:wait)
    ("sleep", none) => :sleep
    ("look", none) => :look
    ("?" | "help" | "rules", none) => :help
    ("almanac", none) => :almanac
    ("again", none) => :again
    ("next", none) => :next
    ("garden" | "gardens", none) => :list_gardens
    ("wild", none) => :list_grades
    ("q" | "quit", none) => :quit
    else => none
  }
}

// Writes the order as the player would type it, so that `parse` reads it back.
pub fn Order.spelling(self) -> Text {
  match self {
    :go(direction, some(distance)) => "{direction.name[..1]}{distance}"
    :go(direction, none) => direction.name[..1]
    :knit(some(distance)) => "k{distance}"
    :knit(none) => "k"
    :wait => "wait"
  }
}

// The lamb's wool lies behind it in a straight line this way, for at least this many squares.
pub spec fn retraces(night: Night, direction: Direction, distance: Int) -> Bool {
  last = night.strand.size - 1
  distance <= last and every steps in 1..=distance {
    board.along(night.lamb(), direction, steps) == night.strand[last - steps]
  }
}

// The move takes the lamb this many squares this way: it knits if it's retracing, and else it runs.
pub spec fn heads(night: Night, move: Move, direction: Direction, distance: Int) -> Bool {
  if retraces(night, direction, distance) {
    move is :knit(far) and far == distance
  } else {
    move is :run(way, far) and way == direction and far == distance
  }
}

// An order that can't be obeyed still gives a move, so that the rules can say why they refuse it.
pub fn Order.to_move(self, night: Night) -> Move {
  claim never panics
  claim terminates
  claim (result is :wait) == (self is :wait)
  claim if self is :knit(some(distance)) { result == :knit(distance) }
  claim if self is :go(direction, some(distance)) { heads(night, result, direction, distance) }

  // With no number, it goes as far as the rules allow, and is only refused if one square would be.
  claim if self is :knit(none) {
    result is :knit(far)
      and (far == 1 or is_allowed(night, result))
      and not is_allowed(night, :knit(far + 1))
  }

  claim if self is :go(direction, none) {
    result is :run(_, far) | :knit(far)
      and heads(night, result, direction, far)
      and (far == 1 or is_allowed(night, result))
      and not is_allowed(night, :run(direction, far + 1))
      and not (retraces(night, direction, far + 1) and is_allowed(night, :knit(far + 1)))
  }

  match self {
    :wait => :wait
    :knit(distance) => :knit(distance else max(night.longest_knit(), 1))
    :go(direction, some(distance)) => {
      if distance <= wool_behind(night, direction) {
        :knit(distance)
      } else {
        :run(direction, distance)
      }
    }
    :go(direction, none) => {
      behind = min(wool_behind(night, direction), night.longest_knit())
      if behind > 0 { :knit(behind) } else { :run(direction, max(night.longest_run(direction), 1)) }
    }
  }
}

// How many squares the lamb could retrace by heading this way, before the strand turns a corner.
fn wool_behind(night: Night, direction: Direction) -> Int {
  claim 0 <= result < night.strand.size
  claim retraces(night, direction, result) and not retraces(night, direction, result + 1)

  var distance = 0
  for at in reverse 1..night.strand.size {
    invariant distance == night.strand.size - at and retraces(night, direction, distance)

    if board.neighbor(night.strand[at], direction) != night.strand[at - 1] { break }
    distance += 1
  }

  distance
}
