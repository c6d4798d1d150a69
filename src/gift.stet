// Tells whether a garden would be too easy, without the cost of playing it against Frost.
import ./blizzard { Blizzard }
import ./board { square_count }
import ./forecast
import ./layout { Layout }
import ./night as rules { Move, Night, is_allowed, is_lawful }
import ./raid

// It isn't safe to sleep now or after any of the next so many turns, whatever either side does.
pub spec fn stays_unsafe(night: Night, turns: Int) -> Bool {
  decreases max(turns, 0)

  if forecast.is_safe_to_sleep(night) { return false }
  if turns <= 0 { return true }
  night.to_move is :lamb and not night.is_dawn() and every move: Move, choice: board.Square? {
    if night.after_move(move) returns moved and is_lawful(moved, choice) {
      stays_unsafe(moved.after_spread(choice), turns - 1)
    }
  }
}

// The night is the calm one with this frost added, and perhaps more.
spec fn is_as_cold(night: Night, calm: Night, frost: Blizzard) -> Bool {
  night.ground == calm.ground
    and night.strand == calm.strand
    and night.turns_left == calm.turns_left
    and night.to_move == calm.to_move
    and every square in 0..square_count {
      if frost[square] { night.frost[square] }
    }
}

// No two moves put enough seedlings out of Frost's reach, even if Frost wastes both of its turns.
// It errs toward false, since it lets the lamb run over frost.
pub fn outlasts_two_moves(layout: Layout) -> Bool {
  claim if result { stays_unsafe(Night.new(layout), 2) }

  calm = Night.new(Layout { ..layout, frost: [false; square_count] })
  keeps_in_reach(calm, layout.frost, 2)
}

// Tries every way to make this many moves. `calm` has no frost, so none is in the lamb's way.
fn keeps_in_reach(calm: Night, frost: Blizzard, moves: Int) -> Bool {
  proved require calm.to_move is :lamb and moves <= calm.turns_left
  proved require every square in 0..square_count { not calm.frost[square] }
  claim every night: Night {
    if result and is_as_cold(night, calm, frost) { stays_unsafe(night, moves) }
  }

  if not reaches_too_many(calm, frost) { return false }
  if moves <= 0 { return true }
  listed = calm.lamb_moves()
  for done, move in listed {
    invariant every night: Night, tried: Move, choice: board.Square? {
      if is_as_cold(night, calm, frost)
          and listed[..done].has(tried)
          and night.after_move(tried) returns same
          and is_lawful(same, choice) {
        stays_unsafe(same.after_spread(choice), moves - 1)
      }
    }

    moved = calm.after_move(move) catch _ { panic("a listed move is legal") }

    if not keeps_in_reach(moved.after_spread(none), frost, moves - 1) { return false }
  }

  // A move that can be made in the cold can be made in the calm, so none was missed.
  prove every night: Night, move: Move {
    if is_as_cold(night, calm, frost) and is_allowed(night, move) { listed.has(move) }
  }

  true
}

// Too few seedlings are out of this frost's reach, with the wool and the turns that `calm` has.
fn reaches_too_many(calm: Night, frost: Blizzard) -> Bool {
  claim every night: Night {
    if result and is_as_cold(night, calm, frost) { not forecast.is_safe_to_sleep(night) }
  }

  needed = calm.survivors_needed()
  var reached = frost
  for turns in 0..calm.turns_left {
    invariant every night: Night {
      if is_as_cold(night, calm, frost) { is_within(night, reached, turns) }
    }

    reached = blizzard.spread(reached, calm)
    if blizzard.spared(calm.ground, reached) < needed {
      prove every night: Night {
        if is_as_cold(night, calm, frost) { not forecast.is_safe_to_sleep(night) }
      } by {
        rules.less_cover_spares_more(night.ground, reached, forecast.reach(night), square_count)
        rules.counts_agree(night, calm)
      }

      return true
    }
  }

  false
}

// The forecast has each of these squares at most this many spreads away.
spec fn is_within(night: Night, squares: Blizzard, spreads: Int) -> Bool {
  every square in 0..square_count {
    if squares[square] {
      forecast.of(night)[square] is some(needed) and needed <= spreads
    }
  }
}

// After any first move, Frost has a raid that would beat a lamb that then slept. Frost doesn't know
// that the lamb is asleep, so it may still drop the raid, and only playing the night can tell.
pub fn invites_a_raid(midnight: Night) -> Bool {
  proved require midnight.to_move is :lamb and not midnight.is_dawn()

  too_many = midnight.seedlings() - midnight.survivors_needed() + 1
  midnight.lamb_moves().all(move => {
    moved = midnight.after_move(move) catch _ { panic("a listed move is legal") }
    raid.soon_takes(moved, too_many)
  })
}
