// Chills a garden with one more square of frost. Every garden can be won, so a chill needs an
// almanac too, and is refused if there's none to be had. It's also refused if sleeping would win.
part of plot

import ./scout
import ./slumber { is_won_asleep }

pub table ChillRefusal | message: Str {
  not_beside_wall      | "Name a square beside the wall, as in chill f1."
  not_bare             | "That square isn't bare at midnight."
  no_sure_way          | "The almanac knows no sure way to win with frost there. Try another square."
  won_asleep           | "You could sleep all night and win with frost there. Try another square."
}

// The two nights differ by frost on this square, and by nothing else.
pub spec fn differs_by_frost_at(unchilled: Night, chilled: Night, square: Square) -> Bool {
  chilled.ground == unchilled.ground
    and chilled.strand == unchilled.strand
    and chilled.stitches == unchilled.stitches
    and chilled.turns_left == unchilled.turns_left
    and chilled.to_move == unchilled.to_move
    and chilled.frost[square]
    and every at in 0..square_count { (chilled.frost[at] != unchilled.frost[at]) == (at == square) }
}

pub spec fn is_bare(night: Night, square: Square) -> Bool {
  night.ground[square] is :soil and not night.frost[square] and not night.strand.has(square)
}

pub fn Plot.chilled(garden: Garden, square: Square) -> Plot {
  claim if succeeds {
    result.garden == garden
      and result.chilled_at == square
      and differs_by_frost_at(garden.at_midnight(), Night.new(result.layout), square)
  }

  // No chill lets the player win by doing nothing.
  claim if succeeds { not is_won_asleep(Night.new(result.layout)) }

  // Sleeping is only given as the reason if it would win.
  claim every chilled: Night {
    if fails ChillRefusal.won_asleep
        and differs_by_frost_at(garden.at_midnight(), chilled, square) {
      is_won_asleep(chilled)
    }
  }

  claim (fails ChillRefusal.not_beside_wall) == not board.is_beside_wall(square)
  claim (fails ChillRefusal.not_bare)
    == (board.is_beside_wall(square) and not is_bare(garden.at_midnight(), square))

  if not board.is_beside_wall(square) { fail ChillRefusal.not_beside_wall }
  unchilled = Plot.unchilled(garden)
  var layout = copy unchilled.layout
  if layout.ground[square] is not :soil or layout.frost[square] or layout.peg == square {
    fail ChillRefusal.not_bare
  }

  layout.frost[square] = true
  midnight = Night.new(layout)
  almanac = sure_way(midnight, unchilled.almanac) else fail ChillRefusal.no_sure_way
  if slumber.would_win(midnight) { fail ChillRefusal.won_asleep }
  Plot { garden, chilled_at: square, layout, almanac }
}

// The garden's own almanac comes first, since it may knit or wait, and the scout never does.
fn sure_way(midnight: Night, own_almanac: [Order]) -> List<Order>? {
  proved require midnight.to_move is :lamb
  claim if result is some(way) { blizzard.is_sure_to_win(midnight, way) }

  if blizzard.weathers(midnight, midnight.frost, own_almanac) { return own_almanac }
  way = try scout.find_way(midnight)
  if not blizzard.weathers(midnight, midnight.frost, way) {
    panic("the scout's way outlasts the blizzard")
  }

  way
}
