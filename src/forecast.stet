// Where Frost could get to, and how soon, if the wool stayed as it lies.
import ./board { Direction, Square, square_count, touches }
import ./night { Distance, Move, Night, is_lawful, seedlings_outside }

// For each square, the fewest spreads that would freeze it, or none if it's sheltered.
pub type Forecast = [Size?; square_count]

pub fn of(night: Night) -> Forecast {
  claim never panics
  claim terminates
  claim fences_in_frost(night, result)
  claim is_never_late(night, result) and is_never_early(night, result)

  is_open = open_squares(night)
  var spreads: Forecast = [none; square_count], queue = List<Square>()
  queue.reserve(square_count)
  for square in 0..square_count {
    if night.frost[square] {
      spreads[square] = 0
      queue.push(square)
    }
  }

  var done = 0
  while done < queue.size {
    decreases square_count - done
    invariant queue.size + spreads.count(found => found is none) == square_count
    invariant every at in 0..square_count {
      if spreads[at] is not none { queue[done..].has(at) or is_explored(is_open, spreads, at) }
    }

    // Each square was reached from one that's a spread nearer to the frost.
    invariant is_never_early(night, spreads)
    invariant every at in 0..square_count { (spreads[at] else 0) <= done }

    // The queue is in order of distance, and nothing is more than one spread beyond its head.
    invariant every at in queue { spreads[at] is not none }
    invariant every j in done..queue.size {
      every i in done..j { (spreads[queue[i]] else 0) <= (spreads[queue[j]] else 0) }
    }

    invariant if done < queue.size {
      every at in 0..square_count { (spreads[at] else 0) <= (spreads[queue[done]] else 0) + 1 }
    }

    explore(queue[done], is_open, edit spreads, edit queue)
    done += 1
  }

  spreads
}

// The lamb has won, as long as it doesn't knit. src/promise.stet proves that.
pub fn is_safe_to_sleep(night: Night) -> Bool {
  seedlings_out_of_reach(night) >= night.survivors_needed()
}

// The squares that Frost could have by dawn.
pub spec fn reach(night: Night) -> [Bool; square_count] {
  claim every square in 0..square_count {
    result[square] == (of(night)[square] is some(needed) and needed <= night.turns_left)
  }

  var is_in_reach = [false; square_count]
  for square in 0..square_count {
    is_in_reach[square] = of(night)[square] is some(needed) and needed <= night.turns_left
  }

  is_in_reach
}

// Counts the seedlings that Frost can't reach, or can't reach before dawn.
pub fn seedlings_out_of_reach(night: Night) -> Int {
  claim result == seedlings_outside(night.ground, reach(night), square_count)

  spreads = of(night)
  var count = 0
  for square, ground in night.ground {
    is_in_reach = spreads[square] is some(needed) and needed <= night.turns_left
    if ground is :seedling(_) and not is_in_reach { count += 1 }
  }

  count
}

// Marks the squares that have no stone, wool or lamb.
fn open_squares(night: Night) -> [Bool; square_count] {
  claim every at in 0..square_count {
    result[at] == (night.ground[at] is not :stone and not night.strand.has(at))
  }

  var is_open = [false; square_count]
  for square in 0..square_count { is_open[square] = night.ground[square] is not :stone }
  for square in night.strand { is_open[square] = false }
  is_open
}

// Reaches each open neighbor that's new, and adds it to the queue.
fn explore(
  from: Square,
  is_open: [Bool; square_count],
  edit spreads: Forecast,
  edit queue: List<Square>,
) {
  proved require spreads[from] is some(head)
    and every at in 0..square_count { (spreads[at] else 0) <= head + 1 }
  claim is_explored(is_open, spreads, from)
  claim queue.size + spreads.count(found => found is none)
    == (old queue).size + (old spreads).count(found => found is none)
  claim every at in 0..square_count {
    spreads[at] == (old spreads)[at]
      or (old spreads)[at] is none
        and is_open[at]
        and touches(from, at)
        and spreads[at] == ((old spreads)[from] else 0) + 1
  }

  claim every at in queue[(old queue).size..] { (old spreads)[at] is none }
  claim queue.size >= (old queue).size and queue[..(old queue).size] == old queue
  claim every at in 0..square_count {
    (spreads[at] is not none)
      == ((old spreads)[at] is not none or queue[(old queue).size..].has(at))
  }

  so_far = spreads[from] else panic("a square in the queue has been reached")
  for direction in Direction.all {
    if board.neighbor(from, direction) is some(next) and is_open[next] and spreads[next] is none {
      spreads[next] = so_far + 1
      queue.push(next)
    }
  }
}

spec fn is_explored(is_open: [Bool; square_count], spreads: Forecast, from: Int) -> Bool {
  every next in 0..square_count {
    if touches(from, next) and is_open[next] { follows(spreads, from, next) }
  }
}

// Frost is expected at `next` at most one spread after it's expected at `from`.
spec fn follows(forecast: Forecast, from: Int, next: Int) -> Bool {
  forecast.get(from) is some(some(first))
    and forecast.get(next) is some(some(then))
    and then <= first + 1
}

pub spec fn is_barred(night: Night, square: Square) -> Bool {
  night.ground[square] is :stone or night.strand.has(square)
}

// Frost can't get anywhere sooner than the forecast says.
pub spec fn is_never_late(night: Night, forecast: Forecast) -> Bool {
  (every square in 0..square_count {
    if night.frost[square] { forecast[square] == 0 }
  })
    and every from in 0..square_count {
      every next in 0..square_count {
        if forecast[from] is not none and touches(from, next) and not is_barred(night, next) {
          follows(forecast, from, next)
        }
      }
    }
}

// Frost can get everywhere as soon as the forecast says, by way of a square that's one spread
// nearer.
pub spec fn is_never_early(night: Night, forecast: Forecast) -> Bool {
  every square in 0..square_count {
    match forecast[square] {
      none => true
      some(0) => night.frost[square]
      some(spreads) => not is_barred(night, square)
        and any from in 0..square_count { touches(from, square) and forecast[from] == spreads - 1 }
    }
  }
}

// All the frost is outside the sheltered squares, and every way in is barred by wool or a stone.
pub spec fn fences_in_frost(night: Night, forecast: Forecast) -> Bool {
  (every square in 0..square_count {
    if night.frost[square] { forecast[square] is not none }
  })
    and every outside in 0..square_count {
      every inside in 0..square_count {
        if forecast[outside] is not none and forecast[inside] is none and touches(outside, inside) {
          night.ground[inside] is :stone or night.strand.has(inside)
        }
      }
    }
}

// A looped seedling is safe. By these two, a forecast made now still fences in the frost after any
// number of turns, as long as the lamb doesn't knit.
pub proof fn shelter_outlasts_a_spread(night: Night, forecast: Forecast, choice: Square?) {
  require fences_in_frost(night, forecast), night.to_move is :frost, is_lawful(night, choice)
  claim fences_in_frost(night.after_spread(choice), forecast)
}

pub proof fn shelter_outlasts_a_move(night: Night, forecast: Forecast, move: Move) {
  require fences_in_frost(night, forecast), night.to_move is :lamb, not night.is_dawn()
  require move is not :knit(_)
  claim if night.after_move(move) returns next { fences_in_frost(next, forecast) }
}

// Knitting does no harm either, if the wool that it takes up isn't part of the loop.
pub proof fn shelter_outlasts_a_knit(night: Night, forecast: Forecast, distance: Distance) {
  require fences_in_frost(night, forecast), night.to_move is :lamb, not night.is_dawn()
  require distance < night.strand.size
  require every square in night.strand[night.strand.size - distance..] {
    not is_on_the_fence(forecast, square)
  }

  claim if night.after_move(:knit(distance)) returns next { fences_in_frost(next, forecast) }
}

spec fn is_on_the_fence(forecast: Forecast, square: Square) -> Bool {
  forecast[square] is none and any outside in 0..square_count {
    forecast[outside] is not none and touches(outside, square)
  }
}

// Every loop is found. However a fence is drawn, the game knows that what's in it is sheltered.
pub proof fn every_loop_is_found(night: Night, fence: Forecast, square: Square) {
  require fences_in_frost(night, fence), fence[square] is none
  claim of(night)[square] is none

  if of(night)[square] is some(spreads) { stays_outside(night, fence, of(night), spreads) }
}

proof fn stays_outside(night: Night, fence: Forecast, forecast: Forecast, spreads: Size) {
  require fences_in_frost(night, fence), is_never_early(night, forecast)
  claim every square in 0..square_count {
    if forecast[square] == spreads { fence[square] is not none }
  }

  if spreads > 0 { stays_outside(night, fence, forecast, spreads - 1) }
}
