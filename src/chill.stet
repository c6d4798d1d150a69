// Chills a garden with one more square of frost. Every garden can be won, so a chill needs an
// almanac too, and is refused if there's none to be had. It's also refused if sleeping would win.
import ./blizzard
import ./board { Square, square_count }
import ./commands { Order }
import ./gardens { Garden }
import ./layout { Layout }
import ./night { Night }
import ./scout
import ./slumber { is_won_asleep }

// `almanac` is a way to win, after which the lamb can sleep.
pub type Chill {
  pub readonly square: Square,
  pub readonly layout: Layout,
  pub readonly almanac: List<Order>,
}
  claim blizzard.is_sure_to_win(Night.new(@layout), @almanac)

pub table Refusal | message: Str {
  not_beside_wall | "Name a square beside the wall, as in chill f1."
  not_bare        | "That square isn't bare at midnight."
  no_sure_way     | "The almanac knows no sure way to win with frost there. Try another square."
  won_asleep      | "You could sleep all night and win with frost there. Try another square."
}

// The two nights differ by frost on this square, and by nothing else.
pub spec fn differs_by_frost_at(unchilled: Night, chilled: Night, square: Square) -> Bool {
  chilled.ground == unchilled.ground
    and chilled.strand == unchilled.strand
    and chilled.stitches == unchilled.stitches
    and chilled.turns_left == unchilled.turns_left
    and chilled.to_move == unchilled.to_move
    and chilled.frost[square]
    and every at in 0..square_count { (chilled.frost[at] != unchilled.frost[at]) == (at == square) }
}

pub spec fn is_bare(night: Night, square: Square) -> Bool {
  night.ground[square] is :soil and not night.frost[square] and not night.strand.has(square)
}

pub fn Chill.new(garden: Garden, square: Square) -> Chill {
  claim if succeeds {
    result.square == square
      and differs_by_frost_at(garden.at_midnight(), Night.new(result.layout), square)
  }

  // No chill lets the player win by doing nothing.
  claim if succeeds { not is_won_asleep(Night.new(result.layout)) }

  // Sleeping is only given as the reason if it would win.
  claim every chilled: Night {
    if fails Refusal.won_asleep and differs_by_frost_at(garden.at_midnight(), chilled, square) {
      is_won_asleep(chilled)
    }
  }

  claim (fails Refusal.not_beside_wall) == not board.is_beside_wall(square)
  claim (fails Refusal.not_bare)
    == (board.is_beside_wall(square) and not is_bare(garden.at_midnight(), square))

  if not board.is_beside_wall(square) { fail Refusal.not_beside_wall }
  unchilled = garden.at_midnight()
  if unchilled.ground[square] is not :soil
      or unchilled.frost[square]
      or unchilled.lamb() == square {
    fail Refusal.not_bare
  }

  var frost = unchilled.frost
  frost[square] = true
  layout = Layout { ground: unchilled.ground, frost, peg: unchilled.lamb() }

  chill = with_sure_way(square, layout, garden.almanac())
  if slumber.would_win(Night.new(layout)) { fail Refusal.won_asleep }
  chill
}

// The garden's own almanac comes first, since it may knit or wait, and the scout never does.
fn with_sure_way(square: Square, layout: Layout, own_almanac: [Order]) -> Chill {
  if check(square, layout, own_almanac) is some(chill) { return chill }
  way = scout.find_way(Night.new(layout)) else fail Refusal.no_sure_way
  check(square, layout, way) else panic("the scout's way outlasts the blizzard")
}

fn check(square: Square, layout: Layout, almanac: [Order]) -> Chill? {
  if not blizzard.weathers(Night.new(layout), layout.frost, almanac) { return none }

  Chill { square, layout, almanac }
}
