// How Frost chooses: a minimax search with alpha-beta pruning. It has no randomness, so the same
// moves always get the same answers.
import ./board { Square, square_count }
import ./forecast
import ./night { Night, is_lawful }

// Frost tries three spreads of its own, and every reply that the lamb has to each.
pub const moves_ahead = 6

pub data Decision {
  choice: Square?,
  futures: Int,  // This is how many lines of play Frost followed to their end.
}

pub fn decide(night: Night, depth: Int = moves_ahead) -> Decision {
  proved require night.to_move is :frost
  claim is_lawful(night, result.choice)

  // Ties go to the spread that looks best now. Otherwise Frost would put off a seedling that it can
  // take at any time, and give up on a loop that the lamb might yet fail to close.
  var choices = night.frost_choices()
  choices.sort_by(square => -score(night.after_spread(square)))

  var best = choices.first(), best_score = Int.min_value(), futures = 0
  for square in choices {
    value = search(night.after_spread(square), depth - 1, best_score, Int.max_value(), edit futures)
    if value > best_score {
      best = square
      best_score = value
    }
  }

  Decision { choice: best, futures }
}

// Returns the score that best play leads to, or the nearer bound if that's outside floor..ceiling.
fn search(night: Night, depth: Int, floor: Int, ceiling: Int, edit futures: Int) -> Int {
  if depth <= 0 or night.is_dawn() {
    futures += 1
    return score(night).clamp(floor, ceiling)
  }

  is_frosts_move = night.to_move is :frost
  var nights = successors(night)

  // Trying the likely moves first prunes more, but doesn't pay on the last level.
  if depth > 1 {
    nights.sort_by_int(next => if is_frosts_move { -score(next) } else { score(next) })
  }

  var low = floor, high = ceiling
  for next in nights {
    value = search(next, depth - 1, low, high, edit futures)
    if is_frosts_move { low = value } else { high = value }
    if low >= high { break }
  }

  if is_frosts_move { low } else { high }
}

// Lists the night after each move that the player to move has.
fn successors(night: Night) -> List<Night> {
  if night.to_move is :frost {
    choices = night.frost_choices()
    if choices.is_empty() { return [night.after_spread(none)] }
    return choices.map(square => night.after_spread(square))
  }

  night.lamb_moves().map(move => night.after_move(move) catch _ { panic("a listed move is legal") })
}

// How well the night is going for Frost. A frozen seedling outweighs a threatened one, and a threat
// counts for more the nearer it is, and for nothing if dawn would come first.
fn score(night: Night) -> Int {
  spreads = forecast.of(night)
  var total = 0
  for square in 0..square_count {
    if night.ground[square] is :seedling(_) and spreads[square] is some(needed) {
      if needed == 0 {
        total += 1000
      } else if needed <= night.turns_left {
        total += 100 + 600 / (needed + 1)
      }
    }
  }

  total
}
