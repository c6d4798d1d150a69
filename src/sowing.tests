import ./fixtures { night_after, night_in }
import ./night { Move }

fn words_at_dawn(start: Night) -> Text {
  night = night_after(start, List.filled(start.turns_left, Move.wait))
  page = instructions(Plot.unchilled(:tended(:nursery_row)), night)
  page.join(" ").replace("│", "").words().list().join(" ")
}

fn closing_words(plan: Str, first_move: Move) -> Text {
  words_at_dawn(night_after(night_in(plan), [first_move]))
}

test "a win tells what grew, what didn't, and what it cost" {
  words = closing_words("*R#PB@...", :run(:east, 3))
  expect words.contains("2 of 3 Pea Give twigs to climb.")
  expect words.contains("Bean Provide a pole.")
  expect words.contains("Frost took the radish.") and not words.contains("Radish")
  expect words.contains("3 of 24 stitches Mulch Apply your tail and some of a haunch.")
  expect words.contains("YOU WIN. Most")
}

test "a loss says so" {
  words = closing_words("*RPB@", :wait)
  expect words.contains("0 of 3 Nothing")
  expect words.contains("Frost took the radish, the pea and the bean.")
  expect words.contains("You kept every stitch.")
  expect words.contains("FROST WINS. 2 had to see the dawn.")
}

expect cost(16) == "Apply your tail, a haunch and an ear."

test "the cost can be told for a lamb of any size" {
  stitches = each(1..=fleece)
  expect entry("Mulch", cost(stitches)).all(line => line.char_count() <= width)
}

expect closing_words("@...", :run(:east, 3)).contains("Aftercare Tuck in the loose end.")

test "the cost and the aftercare are those of the lamb that saw the dawn" {
  stitches = each(1..=fleece)
  expect words_at_dawn(fixtures.night_with(stitches))
    .contains("Mulch {cost(stitches)} Aftercare {aftercare(stitches)}")
}
