// How Frost chooses: a minimax search with alpha-beta pruning. It has no randomness, so the same
// moves always get the same answers.
import ./board { Square }
import ./night { Move, Night, is_allowed, is_lawful }
import ./raid { score }

// Frost tries three spreads of its own, and every reply that the lamb has to each.
pub const moves_ahead = 6

pub data Decision {
  choice: Square?,
  futures: Int,  // This is how many lines of play Frost followed to their end.
}

// Plain minimax: the score after this many more moves, if Frost raises it and the lamb lowers it.
spec fn value(night: Night, depth: Int) -> Int {
  decreases max(depth, 0)
  claim 0 <= result <= Int.max_value()

  if depth <= 0 or night.is_dawn() { return score(night) }
  values = successors(night).map(next => value(next, depth - 1))
  (if night.to_move is :frost { values.max() } else { values.min() }) else 0
}

spec fn worth_of(night: Night, square: Square, depth: Int) -> Int {
  next = night.after_spread(square)
  score(next) + value(next, depth - 1)
}

pub fn decide(night: Night, depth: Int = moves_ahead) -> Decision {
  proved require night.to_move is :frost
  claim is_lawful(night, result.choice)

  // However deep it looks, pruning never costs Frost its best spread.
  claim if result.choice is some(chosen) {
    every other: Square {
      if is_lawful(night, other) {
        worth_of(night, other, depth) <= worth_of(night, chosen, depth)
      }
    }
  }

  var choices = night.frost_choices()
  choices.sort_by(square => -score(night.after_spread(square)))

  // A spread is worth its score if the lamb keeps still, plus its score if the lamb plays well. By
  // the second alone, Frost would drop a good raid as soon as it saw that the lamb could stop it.
  var best = choices.first(), best_worth = -1, futures = 0
  for done, square in choices {
    invariant if done == 0 {
      best_worth == -1
    } else {
      best is some(chosen) and choices.has(chosen) and best_worth == worth_of(night, chosen, depth)
    }

    invariant every other in choices[..done] { worth_of(night, other, depth) <= best_worth }

    next = night.after_spread(square)
    hope = score(next)
    worth = hope + search(next, depth - 1, best_worth - hope, Int.max_value(), edit futures)
    if worth > best_worth {
      best = square
      best_worth = worth
    }
  }

  Decision { choice: best, futures }
}

// Returns the score that best play leads to, or the nearer bound if that's outside floor..ceiling.
fn search(night: Night, depth: Int, floor: Int, ceiling: Int, edit futures: Int) -> Int {
  proved require floor <= ceiling
  claim result == max(floor, min(value(night, depth), ceiling))

  if depth <= 0 or night.is_dawn() {
    futures += 1
    return score(night).clamp(floor, ceiling)
  }

  is_frosts_move = night.to_move is :frost
  var nights = successors(night)

  // Trying the likely moves first prunes more, but doesn't pay on the last level.
  if depth > 1 { nights = likeliest_first(nights, is_frosts_move) }

  var low = floor, high = ceiling
  for done, next in nights {
    invariant floor <= low <= high <= ceiling
    invariant if is_frosts_move {
      high == ceiling
        and low <= max(floor, value(night, depth))
        and every tried in nights[..done] { min(value(tried, depth - 1), ceiling) <= low }
    } else {
      low == floor
        and high >= min(ceiling, value(night, depth))
        and every tried in nights[..done] { max(value(tried, depth - 1), floor) >= high }
    }

    found = search(next, depth - 1, low, high, edit futures)
    if is_frosts_move { low = found } else { high = found }
    if low >= high { break }
  }

  if is_frosts_move { low } else { high }
}

// A sort may ask for a key at every comparison, so each night is scored just once, before it.
fn likeliest_first(nights: [Night], is_frosts_move: Bool) -> List<Night> {
  claim every night: Night { result.has(night) == nights.has(night) }

  keys = nights.map(night => if is_frosts_move { -score(night) } else { score(night) })
  var order = List.filled_by(nights.size, at => at)
  order.sort_by_int(at => keys[at])
  order.map(at => nights[at])
}

// Lists the night after each move that the player to move has.
fn successors(night: Night) -> List<Night> {
  proved require not night.is_dawn()
  claim never panics
  claim not result.is_empty()
  claim if night.to_move is :frost {
    (every choice: Square? {
      if is_lawful(night, choice) { result.has(night.after_spread(choice)) }
    })
      and every next in result {
        any choice: Square? {
          is_lawful(night, choice) and next == night.after_spread(choice)
        }
      }
  } else {
    (every move: Move {
      if is_allowed(night, move) { result.has(night.after_move(move)) }
    })
      and every next in result {
        any move: Move { is_allowed(night, move) and next == night.after_move(move) }
      }
  }

  if night.to_move is :frost {
    choices = night.frost_choices()
    if choices.is_empty() { return [night.after_spread(none)] }
    return choices.map(square => night.after_spread(square))
  }

  night.lamb_moves().map(move => night.after_move(move) catch _ { panic("a listed move is legal") })
}
