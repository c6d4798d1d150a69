import ./fixtures { night_after, night_in, night_in_the_open }

expect parse("n") == :order(:go(:north, none))
expect parse("  East 2 ") == :order(:go(:east, 2))
expect parse("w3") == :order(:go(:west, 3))
expect parse("knit") == :order(:knit(none))
expect parse("wait") == :order(:wait)

test "each word means what the help says, in either case" {
  (words, meaning) = each(
    ("n north up", Command.order(:go(:north, none))),
    ("e east right", :order(:go(:east, none))),
    ("s south down", :order(:go(:south, none))),
    ("w west left", :order(:go(:west, none))),
    ("k knit back", :order(:knit(none))),
    ("k2 knit2 back2", :order(:knit(2))),
    ("z wait", :order(:wait)),
    ("sleep", :sleep),
    ("look", :look),
    ("? help rules", :help),
    ("almanac", :almanac),
    ("again", :again),
    ("next", :next),
    ("garden gardens", :list_gardens),
    ("garden3", :garden(3)),
    ("wild", :list_grades),
    ("wild37 wild037", :wild(37)),
    ("q quit", :quit),
  )
  for word in words.words() {
    expect parse(word) == meaning and parse(word.upper_ascii()) == meaning
  }
}

test "nonsense isn't a command" {
  expect parse(
    each("", "3", "n 0", "n -1", "n 2 3", "n2x", "wait 2", "é1", "n 99999999999999999999")
  ) is none
}

test "a garden's number is any digits, and nothing else" {
  expect parse("garden 0") == :garden(0) and parse("garden {"0".repeat(30)}3") == :garden(3)
  expect parse("garden {"9".repeat(30)}") == :garden(none)
  expect parse("garden {each("-1", "+1", "1 2", "1x", "1.0", "1_0")}") is none
}

test "a wild garden's number is any digits, and nothing else" {
  expect parse(" Wild \t 37 ") == :wild(37) and parse("wild 0") == :wild(0)
  expect parse("wild {"9".repeat(30)}") == :wild(none)
  expect parse("wild {each("-1", "+1", "1 2", "1x", "1.0", "1_0")}") is none
}

test "chill takes one square, in either case" {
  expect parse(each("chill f1", "CHILL F1", " Chill \t f1 ")) == :chill(5)
  expect parse("chill {each("", "frost", "l1", "a8", "1", "f 1", "f1 g1", "chill f1", "é1")}")
    == :chill(none)
  expect parse(each("chilly", "chillf1", "chilled f1")) is none
}

test "an order's spelling is read back as that order" (order: Order) {
  expect parse(order.spelling()) == :order(order)
}

test "no line makes the parser panic" (line: Text) { _ = parse(line) }

fn move_for(line: Str, night: Night) -> Move {
  some(:order(order)) = parse(line) else panic("not an order")
  order.to_move(night)
}

test "a bare direction runs as far as the lamb can" {
  expect move_for("e", night_in_the_open()) == :run(:east, 3)
  expect move_for("e", night_in("@..P")) == :run(:east, 2)
  expect move_for("e", night_in("@P")) == :run(:east, 1)  // The rules refuse this.
}

test "heading back along the strand knits it, as far as the corner" {
  night = night_after(night_in_the_open(), [:run(:south, 2), :run(:east, 2)])
  expect move_for("w", night) == :knit(2)
  expect move_for("w 1", night) == :knit(1)
  expect night.after_move(move_for("w 3", night)) fails :blocked(:wool)
  expect move_for("knit", night) == :knit(3)
}
