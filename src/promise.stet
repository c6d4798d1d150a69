// Why the game may tell the player to sleep: once enough seedlings are out of Frost's reach, they
// stay so until the lamb knits, whatever Frost does, and at dawn the night is won.
import ./board { Square, square_count, touches }
import ./forecast { Forecast, is_barred, is_safe_to_sleep, reach }
import ./night as rules { Move, Night, is_lawful }

pub proof fn outlasts_a_move(night: Night, move: Move) {
  require night.to_move is :lamb, not night.is_dawn(), move is not :knit(_)
  claim if is_safe_to_sleep(night) and night.after_move(move) returns next {
    is_safe_to_sleep(next)
  }

  if is_safe_to_sleep(night) and night.after_move(move) returns next { stays_safe(night, next) }
}

pub proof fn outlasts_a_spread(night: Night, choice: Square?) {
  require night.to_move is :frost, is_lawful(night, choice)
  claim if is_safe_to_sleep(night) { is_safe_to_sleep(night.after_spread(choice)) }

  if is_safe_to_sleep(night) { stays_safe(night, night.after_spread(choice)) }
}

pub proof fn is_kept_at_dawn(night: Night) {
  require night.is_dawn()
  claim if is_safe_to_sleep(night) { night.is_won() }

  rules.counts_agree(night, night)
}

// No wool has been taken up between these, and Frost has got no farther than was forecast.
spec fn went_as_forecast(night: Night, later: Night) -> Bool {
  later.ground == night.ground
    and (every square in night.strand { later.strand.has(square) })
    and every square in 0..square_count {
      if later.frost[square] {
        forecast.of(night)[square] is some(spreads)
          and spreads <= night.turns_left - later.turns_left
      }
    }
}

proof fn stays_safe(night: Night, later: Night) {
  require is_safe_to_sleep(night), went_as_forecast(night, later)
  claim is_safe_to_sleep(later)

  prove every square in 0..square_count {
    if reach(later)[square] { reach(night)[square] }
  } by {
    comes_no_sooner(night, later, forecast.of(later)[square] else 0)
  }

  rules.less_cover_spares_more(night.ground, reach(later), reach(night), square_count)
  rules.counts_agree(night, later)
}

// The later forecast has Frost arrive no earlier in the night than the first one did.
proof fn comes_no_sooner(night: Night, later: Night, spreads: Size) {
  require went_as_forecast(night, later)
  claim every square in 0..square_count {
    if forecast.of(later)[square] == spreads {
      forecast.of(night)[square] is some(first)
        and first <= spreads + night.turns_left - later.turns_left
    }
  }

  if spreads > 0 { comes_no_sooner(night, later, spreads - 1) }
}
