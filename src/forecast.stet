// Where Frost could get to, and how soon, if the wool stayed as it lies.
import ./board { Direction, Square, square_count, touches }
import ./night { Move, Night, is_lawful }

// For each square, the fewest spreads that would freeze it, or none if it's sheltered.
pub type Forecast = [Size?; square_count]

pub fn of(night: Night) -> Forecast {
  claim fences_in_frost(night, result)

  is_open = open_squares(night)
  var spreads: Forecast = [none; square_count], queue = List<Square>()
  queue.reserve(square_count)
  for square in 0..square_count {
    invariant every at in 0..square_count {
      if spreads[at] is not none { queue.has(at) }
    }

    if night.frost[square] {
      spreads[square] = 0
      queue.push(square)
    }
  }

  var done = 0
  while done < queue.size {
    invariant every at in 0..square_count {
      if spreads[at] is not none { queue[done..].has(at) or is_explored(is_open, spreads, at) }
    }

    explore(queue[done], is_open, edit spreads, edit queue)
    done += 1
  }

  spreads
}

// Counts the seedlings that Frost can't reach, or can't reach before dawn.
pub fn seedlings_out_of_reach(night: Night) -> Int {
  spreads = of(night)
  var count = 0
  for square, ground in night.ground {
    is_in_reach = spreads[square] is some(needed) and needed <= night.turns_left
    if ground is :seedling(_) and not is_in_reach { count += 1 }
  }

  count
}

// Marks the squares that have no stone, wool or lamb.
fn open_squares(night: Night) -> [Bool; square_count] {
  claim every at in 0..square_count {
    result[at] == (night.ground[at] is not :stone and not night.strand.has(at))
  }

  var is_open = [false; square_count]
  for square in 0..square_count { is_open[square] = night.ground[square] is not :stone }
  for square in night.strand { is_open[square] = false }
  is_open
}

// Reaches each open neighbor that's new, and adds it to the queue.
fn explore(
  from: Square,
  is_open: [Bool; square_count],
  edit spreads: Forecast,
  edit queue: List<Square>,
) {
  claim is_explored(is_open, spreads, from)
  claim queue.size >= (old queue).size and queue[..(old queue).size] == old queue
  claim every at in 0..square_count {
    (spreads[at] is not none)
      == ((old spreads)[at] is not none or queue[(old queue).size..].has(at))
  }

  so_far = spreads[from] else panic("a square in the queue has been reached")
  for direction in Direction.all {
    if board.neighbor(from, direction) is some(next) and is_open[next] and spreads[next] is none {
      spreads[next] = so_far + 1
      queue.push(next)
    }
  }
}

spec fn is_explored(is_open: [Bool; square_count], spreads: Forecast, from: Int) -> Bool {
  every next in 0..square_count {
    if touches(from, next) and is_open[next] { spreads[next] is not none }
  }
}

// All the frost is outside the sheltered squares, and every way in is barred by wool or a stone.
pub spec fn fences_in_frost(night: Night, forecast: Forecast) -> Bool {
  (every square in 0..square_count {
    if night.frost[square] { forecast[square] is not none }
  })
    and every outside in 0..square_count {
      every inside in 0..square_count {
        if forecast[outside] is not none and forecast[inside] is none and touches(outside, inside) {
          night.ground[inside] is :stone or night.strand.has(inside)
        }
      }
    }
}

// A looped seedling is safe. By these two, a forecast made now still fences in the frost after any
// number of turns, as long as the lamb doesn't knit.
pub proof fn shelter_outlasts_a_spread(night: Night, forecast: Forecast, choice: Square?) {
  require fences_in_frost(night, forecast), night.to_move is :frost, is_lawful(night, choice)
  claim fences_in_frost(night.after_spread(choice), forecast)
}

pub proof fn shelter_outlasts_a_move(night: Night, forecast: Forecast, move: Move) {
  require fences_in_frost(night, forecast), night.to_move is :lamb, not night.is_dawn()
  require move is not :knit(_)
  claim if night.after_move(move) returns next { fences_in_frost(next, forecast) }
}
