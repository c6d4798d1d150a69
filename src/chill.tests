import ./fixtures { orders_in, plan_of, sample_gardens, square, wins_by_waiting }

fn outcome(garden: Garden, at: Square) -> Text {
  chilled = Plot.chilled(garden, at) catch reason { return reason.name }
  plan_of(chilled.layout)
}

fn plan_at_midnight(garden: Garden) -> Text {
  night = garden.at_midnight()
  plan_of(Layout { ground: night.ground, frost: night.frost, peg: night.lamb() })
}

test "a chill keeps the garden's almanac only if that's still sure to win" {
  expect Plot.chilled(:tended(:nursery_row), square("f1")).almanac == orders_in("e3 e1 s2 w4 n1")
  expect Plot.chilled(:tended(:two_gates), square("a1")).almanac == orders_in("w3 z z z z k3 e3")
  expect Plot.chilled(:tended(:nursery_row), square("a5")).almanac == orders_in("s3 e3 e3 n3 w5")
}

test "a chill that leaves no sure way to win is refused" {
  expect Plot.chilled(:tended(:nursery_row), square("f7")) fails :no_sure_way
}

test "at least six of The Long Border's squares can be chilled" {
  set_time_limit(120s)
  expect Plot.chilled(
    :tended(:long_border),
    square(each("b1", "g1", "h1", "i1", "j1", "a2")),
  ) succeeds
}

// This model shares nothing with the scout or the blizzard. It tries every move, knitting and
// waiting too, against frost that spreads every way at once. Its sets have a bit for each square.
type Model { soil: i128, seedlings: i128, tried: Set<(List<Square>, i128, Int)> = Set() }

fn squares_marked(plan: Str, marks: Str) -> i128 {
  var found: i128 = 0
  for at, mark in plan.replace("\n", "").bytes {
    if marks.bytes.has(mark) { found |= i128(1) << at }
  }

  found
}

const west_side = squares_marked("x..........".repeat(7), "x")

fn size_of(squares: i128) -> Int {
  if squares == 0 { 0 } else { 1 + size_of(squares & (squares - 1)) }
}

// The lamb's moves come from `calm`, which has no frost.
fn Model.can_win(edit self, calm: Night, frost: i128) -> Bool {
  if 2 * size_of(@seedlings & ~frost) <= size_of(@seedlings) { return false }
  if calm.is_dawn() { return true }
  if not @tried.add((calm.strand, frost, calm.turns_left)) { return false }

  beside = (frost << 11) | (frost >> 11) | ((frost << 1) & ~west_side) | ((frost & ~west_side) >> 1)
  for move in calm.lamb_moves() {
    moved = calm.after_move(move) catch _ { panic("a listed move is legal") }
    var wool: i128 = 0
    for at in moved.strand { wool |= i128(1) << at }
    if (wool & frost) != 0 { continue }
    if @can_win(moved.after_spread(none), frost | (beside & (@soil | @seedlings) & ~wool)) {
      return true
    }
  }

  false
}

fn expected_outcome(unchilled: Str, at: Square) -> Text {
  (column, row) = (at % 11, at / 11)
  if 0 < column < 10 and 0 < row < 6 { return "not_beside_wall" }
  mark = row * 12 + column
  if unchilled[mark] != '.' { return "not_bare" }

  plan = "{unchilled[..mark]}*{unchilled[mark + 1..]}"
  var model = Model {
    soil: squares_marked(plan, ".*@"),
    seedlings: squares_marked(plan, "BCDFGLMOPRST"),
  }

  calm = Night.new(layout.parse(plan.replace("*", ".")))
  if not model.can_win(calm, squares_marked(plan, "*")) { return "no_sure_way" }

  if wins_by_waiting(Night.new(layout.parse(plan))) { "won_asleep" } else { plan }
}

// Sleeping would win three chills in wild garden 444, and two of those have no sure way either.
test "each square is refused for the right reason, or gets frost and nothing else changes" {
  set_time_limit(300s)
  garden = each(sample_gardens + [Garden.wild(444)])
  unchilled = plan_at_midnight(garden)
  for at in 0..square_count {
    expect outcome(garden, at) == expected_outcome(unchilled, at)
  }
}
