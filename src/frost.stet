// How Frost chooses: a minimax search with alpha-beta pruning. It has no randomness, so the same
// moves always get the same answers.
import ./board { Square }
import ./night { Night, is_lawful }
import ./raid { score }

// Frost tries three spreads of its own, and every reply that the lamb has to each.
pub const moves_ahead = 6

pub data Decision {
  choice: Square?,
  futures: Int,  // This is how many lines of play Frost followed to their end.
}

pub fn decide(night: Night, depth: Int = moves_ahead) -> Decision {
  proved require night.to_move is :frost
  claim is_lawful(night, result.choice)

  var choices = night.frost_choices()
  choices.sort_by(square => -score(night.after_spread(square)))

  // A spread is worth its score if the lamb keeps still, plus its score if the lamb plays well. By
  // the second alone, Frost would drop a good raid as soon as it saw that the lamb could stop it.
  var best = choices.first(), best_worth = -1, futures = 0
  for square in choices {
    next = night.after_spread(square)
    hope = score(next)
    worth = hope + search(next, depth - 1, best_worth - hope, Int.max_value(), edit futures)
    if worth > best_worth {
      best = square
      best_worth = worth
    }
  }

  Decision { choice: best, futures }
}

// Returns the score that best play leads to, or the nearer bound if that's outside floor..ceiling.
fn search(night: Night, depth: Int, floor: Int, ceiling: Int, edit futures: Int) -> Int {
  if depth <= 0 or night.is_dawn() {
    futures += 1
    return score(night).clamp(floor, ceiling)
  }

  is_frosts_move = night.to_move is :frost
  var nights = successors(night)

  // Trying the likely moves first prunes more, but doesn't pay on the last level.
  if depth > 1 {
    nights.sort_by_int(next => if is_frosts_move { -score(next) } else { score(next) })
  }

  var low = floor, high = ceiling
  for next in nights {
    value = search(next, depth - 1, low, high, edit futures)
    if is_frosts_move { low = value } else { high = value }
    if low >= high { break }
  }

  if is_frosts_move { low } else { high }
}

// Lists the night after each move that the player to move has.
fn successors(night: Night) -> List<Night> {
  proved require not night.is_dawn()

  if night.to_move is :frost {
    choices = night.frost_choices()
    if choices.is_empty() { return [night.after_spread(none)] }
    return choices.map(square => night.after_spread(square))
  }

  night.lamb_moves().map(move => night.after_move(move) catch _ { panic("a listed move is legal") })
}
