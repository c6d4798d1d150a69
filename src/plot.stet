// The garden that's being played, chilled or not: how it lies at midnight, how to win it, and what
// the pages call it.
part chill

import ./blizzard
import ./board { Square, square_count }
import ./commands { Order }
import ./gardens { Garden }
import ./layout { Layout }
import ./night { Night }
import ./winnable

pub type Plot {
  pub readonly garden: Garden,
  pub readonly chilled_at: Square?,
  pub readonly layout: Layout,        // This has the chill's frost too.
  pub readonly almanac: List<Order>,  // This is a way to win, after which the lamb can sleep.
}
  claim blizzard.is_sure_to_win(Night.new(@layout), @almanac)
  // At midnight it differs from its garden by the chill's one square of frost alone, if at all.
  claim if @chilled_at is some(square) {
    differs_by_frost_at(@garden.at_midnight(), Night.new(@layout), square)
  } else {
    Night.new(@layout) == @garden.at_midnight()
  }

pub fn Plot.unchilled(garden: Garden) -> Plot {
  proof winnable.every_garden_can_be_won(garden)
  (layout, almanac) = garden.lay_out()
  Plot { garden, chilled_at: none, layout, almanac }
}

pub fn Plot.at_midnight(self) -> Night { Night.new(@layout) }

// The packet prints this under the garden's title.
pub fn Plot.blurb(self) -> Text {
  if @chilled_at is some(square) { "Chilled at {board.name(square)}." } else { @garden.blurb() }
}

pub fn Plot.full_name(self) -> Text {
  name = @garden.full_name()
  if @chilled_at is some(square) { "{name}, chilled at {board.name(square)}" } else { name }
}
