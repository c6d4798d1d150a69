// Lays out the wild gardens. A number seeds a series of drafts, and the first that passes every
// check is that number's garden.
import random
import ./blizzard
import ./board { Direction }
import ./commands { Order }
import ./draft { Draft }
import ./gift
import ./grades { Grade, WildNumber }
import ./layout { Layout }
import ./night { Night }

// `almanac` is a way to win, after which the lamb can sleep.
pub type WildGarden { pub readonly layout: Layout, pub readonly almanac: List<Order> }
  claim blizzard.is_sure_to_win(Night.new(@layout), @almanac)
  claim gift.stays_unsafe(Night.new(@layout), 2)

// For these numbers, the first garden that passes the checks is still won by one move and sleep, so
// the next is taken. Only playing Frost can tell, which is too slow to do as a garden opens, so
// slow/gifts.sh finds them. A number is listed once for each garden to pass over.
const redrawn: List<WildNumber> = [57, 100, 198, 331, 347, 545, 548, 731, 744, 771, 939, 964]

// This takes a few milliseconds, so nothing keeps the result.
pub fn lay_out(number: WildNumber) -> WildGarden {
  var rng = random.new(number)
  grade = Grade.of(number)
  for _ in 0..redrawn.count(listed => listed == number) { _ = next_garden(grade, edit rng) }
  next_garden(grade, edit rng)
}

fn next_garden(grade: Grade, edit rng: random.Rng) -> WildGarden {
  loop {
    if draft.of(grade, edit rng) is some(drafted) and check(drafted) is some(garden) {
      return garden
    }
  }
}

fn check(drafted: Draft) -> WildGarden? {
  midnight = Night.new(drafted.layout)
  if Direction.all.count(direction => midnight.longest_run(direction) > 0) < 2 { return none }

  // The almanac wins, and doesn't go on after it has won.
  orders = drafted.almanac
  if not blizzard.weathers(midnight, midnight.frost, orders) { return none }
  if blizzard.weathers(midnight, midnight.frost, orders[..orders.size - 1]) { return none }

  if not gift.invites_a_raid(midnight) or not gift.outlasts_two_moves(drafted.layout) {
    return none
  }

  WildGarden { layout: drafted.layout, almanac: drafted.almanac }
}
