// The check that a way is sure to win, whatever Frost does. The way is played against a blizzard,
// which spreads every way at once, and the claims show that no Frost can do better. Start at
// `is_sure_to_win`, and then `weathers`. The build runs the check on the first six gardens, and the
// game runs it on each wild garden that it lays out, and on each chill.
import ./board { Direction, Square, square_count, touches }
import ./commands { Order }
import ./forecast { is_barred }
import ./layout { Ground }
import ./night as rules { Night, is_allowed, is_lawful, seedlings_outside }

// Marks the squares that some Frost might have taken by now.
pub type Blizzard = [Bool; square_count]

// If the lamb follows these orders and then waits, none is refused, and it wins at dawn, whichever
// lawful spreads Frost makes.
pub spec fn is_sure_to_win(night: Night, orders: [Order]) -> Bool {
  decreases night.turns_left

  if night.to_move is not :lamb { return false }
  if night.is_dawn() { return night.is_won() }
  order = orders.first() else :wait
  night.after_move(order.to_move(night)) returns moved and every choice: Square? {
    if is_lawful(moved, choice) {
      is_sure_to_win(moved.after_spread(choice), orders[min(1, orders.size)..])
    }
  }
}

// The nights differ only in their frost, and the first one's is all within the blizzard.
spec fn is_covered(night: Night, sample: Night, blizzard: Blizzard) -> Bool {
  night.ground == sample.ground
    and night.strand == sample.strand
    and night.turns_left == sample.turns_left
    and night.to_move == sample.to_move
    and every square in 0..square_count {
      if night.frost[square] { blizzard[square] }
    }
}

// Plays one sample night to find where the wool goes, and checks that the blizzard is never in its
// way, and spares enough seedlings.
pub fn weathers(sample: Night, blizzard: Blizzard, orders: [Order]) -> Bool {
  proved require sample.to_move is :lamb
  claim every night: Night {
    if result and is_covered(night, sample, blizzard) { is_sure_to_win(night, orders) }
  }

  if sample.is_dawn() {
    prove every night: Night {
      if is_covered(night, sample, blizzard) {
        night.survivors() >= seedlings_outside(sample.ground, blizzard, square_count)
          and night.survivors_needed() == sample.survivors_needed()
      }
    } by {
      rules.less_cover_spares_more(night.ground, night.frost, blizzard, square_count)
      rules.counts_agree(night, sample)
    }

    return spared(sample.ground, blizzard) >= sample.survivors_needed()
  }

  order = orders.first() else :wait
  if order is :go(_, none) { return false }  // How far that goes depends on the frost.
  moved = sample.after_move(order.to_move(sample)) catch _ { return false }
  if moved.strand.any(square => blizzard[square]) { return false }

  prove every night: Night {
    if is_covered(night, sample, blizzard) {
      night.after_move(order.to_move(night)) returns same and is_covered(same, moved, blizzard)
    }
  } by {
    moves_alike(night, sample, blizzard, order, moved)
  }

  weathers(after_any_spread(moved), spread(blizzard, moved), orders[min(1, orders.size)..])
}

// Ends a sample night's turn, which takes a lawful spread. Any will do, since the sample only keeps
// track of the wool and the turns. Whichever square Frost takes is within the blizzard, and the
// lamb keeps clear of that, so the sample's own frost is never what stops it.
pub fn after_any_spread(moved: Night) -> Night {
  proved require moved.to_move is :frost

  moved.after_spread(moved.frost_choices().first())
}

proof fn moves_alike(night: Night, sample: Night, blizzard: Blizzard, order: Order, moved: Night) {
  require sample.to_move is :lamb, not sample.is_dawn(), order is not :go(_, none)
  require is_covered(night, sample, blizzard)
  require sample.after_move(order.to_move(sample)) returns after and after == moved
  require every square in moved.strand { not blizzard[square] }
  claim night.after_move(order.to_move(night)) returns same and is_covered(same, moved, blizzard)
}

pub fn spread(blizzard: Blizzard, night: Night) -> Blizzard {
  claim every square in 0..square_count {
    if blizzard[square] { result[square] }
  }

  claim every from in 0..square_count {
    every square in 0..square_count {
      if blizzard[from] and touches(from, square) and not is_barred(night, square) {
        result[square]
      }
    }
  }

  // It takes no other squares.
  claim every square in 0..square_count {
    if result[square] and not blizzard[square] {
      not is_barred(night, square)
        and any from in 0..square_count { blizzard[from] and touches(from, square) }
    }
  }

  var wider = blizzard
  for square in 0..square_count {
    if night.ground[square] is :stone or night.strand.has(square) { continue }
    if Direction.all.any(way => board.neighbor(square, way) is some(from) and blizzard[from]) {
      wider[square] = true
    }
  }

  wider
}

pub fn spared(ground: [Ground; square_count], blizzard: Blizzard) -> Int {
  claim result == seedlings_outside(ground, blizzard, square_count)

  var count = 0
  for square in 0..square_count {
    if ground[square] is :seedling(_) and not blizzard[square] { count += 1 }
  }

  count
}
