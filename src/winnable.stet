// Why every unchilled garden can be won, whatever Frost does: its almanac has passed the check in
// src/blizzard.stet.
import ./blizzard { is_sure_to_win, weathers }
import ./gardens { Garden, Tended }
import ./night { Night }

pub proof fn every_tended_garden_can_be_won(garden: Tended) {
  claim is_sure_to_win(garden.at_midnight(), garden.almanac())

  // This fails if an edit leaves a garden whose almanac doesn't outlast the blizzard.
  prove winnable.size == Tended.all.size and winnable[Int(garden)].garden == garden

  was_checked(winnable[Int(garden)])
}

// A wild garden is checked as it's laid out, and its type's claim carries that here. Nothing proves
// that a draft ever passes, so the tests lay out all 999.
pub proof fn every_garden_can_be_won(garden: Garden) {
  claim if garden.lay_out() returns (layout, almanac) { is_sure_to_win(Night.new(layout), almanac) }

  if garden is :tended(tended) { every_tended_garden_can_be_won(tended) }
}

proof fn was_checked(checked: Winnable) {
  claim is_sure_to_win(checked.garden.at_midnight(), checked.garden.almanac())
}

// A proof sees a constant's value, but not how it was worked out. So this type's claim carries what
// `check` found.
type Winnable { garden: Tended }
  claim is_sure_to_win(@garden.at_midnight(), @garden.almanac())

const winnable: List<Winnable> = Tended.all.filter_map(garden => check(garden))

fn check(garden: Tended) -> Winnable? {
  night = garden.at_midnight()
  if weathers(night, night.frost, garden.almanac()) { Winnable { garden } } else { none }
}
