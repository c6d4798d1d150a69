// Tells whether a garden would be too easy, without the cost of playing it against Frost.
import ./blizzard { Blizzard }
import ./board
import ./layout { Layout }
import ./night { Night }
import ./raid

// No two moves put enough seedlings out of Frost's reach, even if Frost wastes both of its turns.
// It errs toward false, since it lets the lamb run over frost.
pub fn outlasts_two_moves(layout: Layout) -> Bool {
  calm = Night.new(Layout { ..layout, frost: [false; board.square_count] })
  keeps_in_reach(calm, layout.frost, 2)
}

// Tries every way to make this many moves. `calm` has no frost, so none is in the lamb's way.
fn keeps_in_reach(calm: Night, frost: Blizzard, moves: Int) -> Bool {
  proved require calm.to_move is :lamb and moves <= calm.turns_left
  proved require every square in 0..board.square_count { not calm.frost[square] }

  if not reaches_too_many(calm, frost) { return false }
  if moves <= 0 { return true }
  for move in calm.lamb_moves() {
    moved = calm.after_move(move) catch _ { panic("a listed move is legal") }
    if not keeps_in_reach(moved.after_spread(none), frost, moves - 1) { return false }
  }

  true
}

// Too few seedlings are out of this frost's reach, with the wool and the turns that `calm` has.
fn reaches_too_many(calm: Night, frost: Blizzard) -> Bool {
  needed = calm.survivors_needed()
  var reached = frost
  for _ in 0..calm.turns_left {
    reached = blizzard.spread(reached, calm)
    if blizzard.spared(calm.ground, reached) < needed { return true }
  }

  false
}

// After any first move, Frost has a raid that would beat a lamb that then slept. Frost doesn't know
// that the lamb is asleep, so it may still drop the raid, and only playing the night can tell.
pub fn invites_a_raid(midnight: Night) -> Bool {
  proved require midnight.to_move is :lamb and not midnight.is_dawn()

  too_many = midnight.seedlings() - midnight.survivors_needed() + 1
  midnight.lamb_moves().all(move => {
    moved = midnight.after_move(move) catch _ { panic("a listed move is legal") }
    raid.soon_takes(moved, too_many)
  })
}
