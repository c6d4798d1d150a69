import ./board { square_count }
import ./fixtures { expect_fair_midnight, layout_in }

fn passes(plan: Str, almanac: Str) -> Bool {
  check(Draft { layout: layout_in(plan), almanac }) is not none
}

test "a draft has to pass every check" {
  plan = "*....P\n####.\n.@..."
  expect not passes(plan, "e1 e2 n2")  // e3 and n2 would do.

  longer = "*....P\n####.\n@....\n."
  expect passes(longer, "e3 e1 n2")
  expect not passes(longer, "e3 e1 n1")
  expect not passes(longer, "e3 e1 n2 z")
  expect not passes("*....P\n####.\n@....", "e3 e1 n2")  // The lamb can only go east.
}

// What's on each square, leaving out the peg and which plant is which.
fn outline(garden: Layout, flips_columns: Bool, flips_rows: Bool) -> Text {
  var marks = ""
  for square in 0..square_count {
    column = if flips_columns { 10 - square % 11 } else { square % 11 }
    row = if flips_rows { 6 - square / 11 } else { square / 11 }
    marks.push(match garden.ground[row * 11 + column] {
      :stone => '#'
      :seedling(_) => 'P'
      :soil => if garden.frost[row * 11 + column] { '*' } else { '.' }
    })
  }

  marks
}

test "all 999 keep the rules for midnight, and they differ" {
  set_time_limit(300s)
  var outlines = Set<Text>(), sharing = Map<Text, Int>()
  for number in 1..=999 {
    garden = lay_out(number)
    (seedlings, frosts) = if number <= 333 {
      (3, 2)
    } else if number <= 666 {
      (5, 3)
    } else {
      (7, 4)
    }

    expect_fair_midnight(garden.layout, seedlings, frosts)
    expect Night.new(garden.layout).lamb_moves().count(move => move is :run(_, 1)) >= 2

    for flips_columns in [false, true] {
      for flips_rows in [false, true] {
        expect not outlines.has(outline(garden.layout, flips_columns, flips_rows))
      }
    }

    outlines.add(outline(garden.layout, false, false))
    sharing.increment(garden.almanac)
  }

  expect sharing.values().all(gardens => gardens <= 10)
}
