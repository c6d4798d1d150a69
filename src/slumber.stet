// How a night ends if the lamb sleeps through it. Only playing it out can tell, since more frost
// can lead Frost to a worse raid.
import ./frost
import ./night { Night }

// If the lamb waits from now until dawn, and Frost answers as it does in the game, the lamb wins.
pub spec fn is_won_asleep(night: Night) -> Bool {
  decreases night.turns_left

  if night.to_move is not :lamb { return false }
  if night.is_dawn() { return night.is_won() }
  night.after_move(:wait) returns still
    and if frost.decide(still) returns decision {
      is_won_asleep(still.after_spread(decision.choice))
    }
}

// This costs as much as the `sleep` command does.
pub fn would_win(start: Night) -> Bool {
  proved require start.to_move is :lamb
  claim result == is_won_asleep(start)

  var night = start
  while not night.is_dawn() {
    invariant night.to_move is :lamb and is_won_asleep(night) == is_won_asleep(start)

    still = night.after_move(:wait) catch _ { panic("the lamb can always wait") }
    night = still.after_spread(frost.decide(still).choice)
  }

  night.is_won()
}
