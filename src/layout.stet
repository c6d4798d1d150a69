// A garden as it lies at midnight, and the plans that describe one.
import ./board { Square, square_count }
import ./plants { Plant }

pub type Ground = soil | stone | seedling(Plant)

pub data Layout {
  ground: [Ground; square_count],
  frost: [Bool; square_count],
  peg: Square,  // The lamb starts here, and the end of its wool is tied here.
} where ground[peg] is :soil and not frost[peg]

pub type BadPlan = wrong_size | unknown_mark | needs_one_lamb

// A plan has a line for each row: `.` is soil, `#` a stone, `*` frost, `@` the lamb, and a
// capital letter a seedling.
pub fn parse(plan: Str) -> Layout {
  rows = plan.lines()
  if rows.size != board.height or rows.any(row => row.size != board.width) {
    fail BadPlan.wrong_size
  }

  var ground = [Ground.soil; square_count], frost = [false; square_count], pegs = List<Square>()
  for square in 0..square_count {
    match rows[square / board.width][square % board.width] {
      '.' => {}
      '#' => ground[square] = :stone
      '*' => frost[square] = true
      '@' => pegs.push(square)
      letter => ground[square] = :seedling(Plant.from_letter(letter) else fail BadPlan.unknown_mark)
    }
  }

  [peg] = pegs else fail BadPlan.needs_one_lamb
  Layout { ground, frost, peg }
}

test "a plan is read square by square" {
  layout = parse("*#P@.......\n" + "...........\n".repeat(6))
  expect layout.frost[0] and layout.frost.count(is_frozen => is_frozen) == 1
  expect layout.ground[1] == :stone and layout.ground[2] == :seedling(:pea)
  expect layout.peg == 3
}

test "a bad plan is refused" {
  rest = "...........\n".repeat(6)
  expect parse(rest) fails :wrong_size
  expect parse("@?.........\n{rest}") fails :unknown_mark
  expect parse("@@.........\n{rest}") fails :needs_one_lamb
  expect parse("...........\n{rest}") fails :needs_one_lamb
}
