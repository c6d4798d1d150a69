import crc
import ./forecast
import ./board { square_count }
import ./fixtures { after_turn, expect_fair_midnight, layout_in, wins_by_waiting }

fn passes(plan: Str, almanac: Str) -> Bool {
  check(Draft { layout: layout_in(plan), almanac: fixtures.orders_in(almanac) }) is not none
}

test "a draft has to pass every check" {
  plan = "*....P\n####.\n.@..."
  expect not passes(plan, "e1 e2 n2")  // e3 and n2 would do.

  longer = "*....P\n####.\n@....\n."
  expect passes(longer, "e3 e1 n2")
  expect not passes(longer, "e3 e1 n1")
  expect not passes(longer, "e3 e1 n2 z")
  expect not passes("*....P\n####.\n@....", "e3 e1 n2")  // The lamb can only go east.
}

// What's on each square, leaving out the peg and which plant is which.
fn outline(garden: Layout, flips_columns: Bool, flips_rows: Bool) -> Text {
  var marks = ""
  for square in 0..square_count {
    column = if flips_columns { 10 - square % 11 } else { square % 11 }
    row = if flips_rows { 6 - square / 11 } else { square / 11 }
    marks.push(match garden.ground[row * 11 + column] {
      :stone => '#'
      :seedling(_) => 'P'
      :soil => if garden.frost[row * 11 + column] { '*' } else { '.' }
    })
  }

  marks
}

test "all 999 wild gardens keep the rules for midnight, and they differ" {
  set_time_limit(300s)
  var outlines = Set<Text>(), sharing = Map<List<Order>, Int>()
  for number in 1..=999 {
    garden = lay_out(number)
    (seedlings, frosts) = if number <= 333 {
      (3, 2)
    } else if number <= 666 {
      (5, 3)
    } else {
      (7, 4)
    }

    expect_fair_midnight(garden.layout, seedlings, frosts)
    expect Night.new(garden.layout).lamb_moves().count(move => move is :run(_, 1)) >= 2

    for flips_columns in [false, true] {
      for flips_rows in [false, true] {
        expect not outlines.has(outline(garden.layout, flips_columns, flips_rows))
      }
    }

    outlines.add(outline(garden.layout, false, false))
    sharing.increment(garden.almanac)
  }

  expect sharing.values().all(gardens => gardens <= 10)
}

// Players pass the numbers on, so the gardens mustn't change by accident. If they're meant to, run
// slow/gifts.sh with `redrawn` emptied before you change this checksum.
test "every number gives the garden that it always has" {
  set_time_limit(300s)
  var checksum: u32 = 0
  for number in 1..=999 {
    garden = lay_out(number)
    way = garden.almanac.map(order => order.spelling()).join(" ")
    checksum = crc.crc32(checksum, fixtures.plan_of(garden.layout) + way)
  }

  expect checksum == 499_323_596
}

fn is_won_in_one_move(garden: WildGarden) -> Bool {
  midnight = Night.new(garden.layout)
  midnight.lamb_moves().any(move => wins_by_waiting(after_turn(midnight, move)))
}

// slow/gifts.sh tries all 999.
test "one move and then sleep loses the wild gardens at each end of each grade" {
  set_time_limit(120s)
  expect not is_won_in_one_move(lay_out(each(1, 333, 334, 666, 667, 999)))
}

// If this fails, Frost has probably changed, and slow/gifts.sh has to be run again.
test "each number that's redrawn would have been a gift, and now isn't" {
  set_time_limit(120s)
  number = each(redrawn)
  var rng = random.new(number)
  expect is_won_in_one_move(next_garden(Grade.of(number), edit rng))
  expect not is_won_in_one_move(lay_out(number))
}

test "no two moves make it safe to sleep in wild gardens 1, 500 and 999" {
  set_time_limit(120s)
  midnight = Night.new(lay_out(each(1, 500, 999)).layout)
  for first in midnight.lamb_moves() {
    night = after_turn(midnight, first)
    for second in night.lamb_moves() {
      expect not forecast.is_safe_to_sleep(after_turn(night, second))
    }
  }
}
