// Reads pages back as a player would, and checks them against the printed rules.
import ../board { Square }
import ../fixtures
import ../forecast
import ../game { TestGame, printed }
import ../gardens { Garden }
import ../night { Night }
import ../plants

// Lists what the packet draws on each square.
pub fn printed_squares(page: Str) -> List<Text> {
  var squares = List<Text>()
  for line in page.lines() {
    row = line.split_text("┃").get(1) else continue
    for cell in row.char_list().chunks(3) { squares.push("{cell[0]}{cell[1]}{cell[2]}") }
  }

  squares
}

pub fn shows_frost(cell: Str) -> Bool { cell.has('*') }

fn shows_wool(cell: Str) -> Bool {
  ["o", "│", "─", "╭", "╮", "╰", "╯"].any(yarn => cell.contains(yarn))
    and not shows_frost(cell)
    and not cell.has('@')
}

fn shows_shelter(cell: Str) -> Bool { cell.has('(') or cell.contains("°") }

// Checks a page against the night that it shows, and its words against its picture.
fn expect_true_page(page: Str, shown: Night) {
  squares = printed_squares(page)
  expect page.lines().all(line => line.char_count() <= 80)
  expect squares.count(cell => cell.has('@')) == 1 and squares[shown.lamb()].has('@')
  for at, cell in squares {
    expect shows_frost(cell) == shown.frost[at]
    expect shows_wool(cell) == (shown.strand.has(at) and at != shown.lamb())
  }

  wool = squares.count(cell => shows_wool(cell))
  expect wool < 24 and page.contains("  {24 - wool} on you + {wool} on the ground")
  expect page.contains("Dash: up to {3 + wool / 6} squares")
  expect page.contains(" {shown.turns_left} turn")

  alive = squares.count(cell => cell.bytes.any(mark => mark is 'A'..='Z'))
  frozen = squares.count(cell => shows_frost(cell) and cell[1].is_letter())
  is_dawn = shown.turns_left == 0
  expect page.contains("save {(alive + frozen) / 2 + 1} of {alive + frozen} ")
  expect page.contains("YOU WIN.") == (is_dawn and alive > frozen)
  expect page.contains("FROST WINS.") == (is_dawn and alive <= frozen)
  expect page.contains("Too many have frozen") == (not is_dawn and alive <= frozen)

  var out_of_reach = 0
  for at, spreads in forecast.of(shown) {
    is_bare = not shown.strand.has(at) and shown.ground[at] is not :stone
    expect shows_shelter(squares[at]) == (is_bare and spreads is none)
    :seedling(plant) = shown.ground[at] else continue
    state: Text = match spreads {
      none => "snug"
      some(0) => "frozen"
      some(needed) => "{needed} away"
    }

    expect page.contains("{plant.title().pad_end(8)} {state} ")
    if (spreads else 99) > shown.turns_left { out_of_reach += 1 }
  }

  expect page.contains("You can sleep") == (not is_dawn and 2 * out_of_reach > alive + frozen)
  if is_dawn {
    expect page.contains("╌ {alive} of {alive + frozen} ")
    expect page.contains("╌ {wool} of 24 stitches")
  }
}

// How the news should begin, going by where the lamb went and how many stitches that took.
fn told_move(from: Int, to: Int, spent: Int) -> Text {
  if spent == 0 { return "\nYou keep still.\n" }
  if spent < 0 { return "\nYou knit up {-spent} stitch" }
  way = match (to - from) / spent {
    -11 => "north"
    1 => "east"
    11 => "south"
    else => "west"
  }

  "\nYou run {spent} {way}."
}

// Types each line, and checks the page that it prints against the one before.
pub fn play_and_check(edit game: TestGame, typed: [Str]) {
  var before = printed_squares(game.say("look"))
  for line in typed {
    (from, stitches) = (game.night().lamb(), game.night().stitches)
    reply = game.respond(line)
    page = printed(reply)
    if reply is not :lines(_) {
      expect printed_squares(game.say("look")) == before
      continue
    }

    after = printed_squares(page)
    expect_true_page(page, game.night())
    expect page.contains(told_move(from, game.night().lamb(), stitches - game.night().stitches))

    var spreads = 0
    for at, cell in after {
      if shows_frost(before[at]) { expect shows_frost(cell) }
      if shows_frost(cell) and not shows_frost(before[at]) {
        spreads += 1
        if plants.Plant.from_letter(cell.upper_ascii()[1]) is some(plant) {
          expect page.contains("freezes the {plant.name} at {board.name(at)}.\n")
        } else {
          expect page.contains("spreads to {board.name(at)}.\n") and cell == ">*<"
        }

        sides = [
          at - 11,
          at + 11,
          if at % 11 > 0 { at - 1 } else { -1 },
          if at % 11 < 10 { at + 1 } else { -1 },
        ]
        expect sides.any(side => before.get(side) is some(other) and shows_frost(other))
        expect before[at] != "▓▓▓"
        if not page.contains("You knit") {
          expect not shows_wool(before[at]) and not shows_shelter(before[at])
        }
      }
    }

    expect spreads == if page.contains("nowhere to go") { 0 } else { 1 }
    before = after
  }
}

table Typed   | line: Str {
  north       | "n"
  east        | "e"
  south       | "s"
  west        | "w"
  short_north | "n 1"
  short_east  | "e 2"
  long_south  | "s 5"
  knit        | "knit"
  short_knit  | "k1"
  wait        | "wait"
  nonsense    | "baa"
}

test "whatever is typed, the printed pages keep the printed rules" (
  garden: Garden,
  typed: List<Typed>,
) {
  set_time_limit(120s)
  var game = TestGame(garden)
  play_and_check(edit game, typed.map(each_line => each_line.line))
}

type WallSquare = Square where board.is_beside_wall(it)

test "whatever is typed in a chilled garden, the pages keep the printed rules" (
  garden: Garden,
  square: WallSquare,
  typed: List<Typed>,
) {
  set_time_limit(120s)
  var game = TestGame(garden)
  _ = game.say("chill {board.name(square)}")
  play_and_check(edit game, typed.map(each_line => each_line.line))
}

// The Two Gates has no room for a lamb to get this small.
type RoomyGarden = gardens.Tended where it is not :two_gates
type FewStitches = Int where 1 <= it <= 6

test "the pages keep the rules when the lamb is nearly spent, and on until dawn" (
  garden: RoomyGarden,
  stitches: FewStitches,
  seed: u64,
  typed: List<Typed>,
) {
  set_time_limit(120s)
  var game = TestGame.at(fixtures.unravelled(stitches, seed, garden.at_midnight()), :tended(garden))
  expect game.say("look").contains("  {stitches} on you")
  play_and_check(edit game, typed.map(each_line => each_line.line))
  _ = game.say("sleep")
  expect_true_page(game.say("look"), game.night())
}
