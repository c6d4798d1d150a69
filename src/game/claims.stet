// What's promised of each command. None of this is run, and `Game.respond` is proved to keep it.
part of game

import ../blizzard
import ../board { square_count }
import ../commands { Command }
import ../night { Move, is_allowed, is_lawful }
import ../plot { differs_by_frost_at }

// `asked` is none for a line that isn't a command.
spec fn is_as_promised(asked: Command?, before: Game, after: Game, reply: Reply) -> Bool {
  command = asked else return reply is :refused(_)
  match command {
    :order(order) => has_obeyed(before, order, after, reply)
    :sleep => has_slept(before, after, reply)
    :look | :help | :almanac | :list_gardens | :list_grades => {
      reply is :lines(_) and identical(after, before)
    }
    :again => after.plot == before.plot and has_started(after, reply)
    :chill(some(square)) => has_chilled(before, square, after, reply)
    :next => has_visited_next(before, after, reply)
    :garden(some(number)) => has_visited(after, number, reply)
    :wild(some(number)) => has_visited_wild(after, number, reply)
    :chill(none) | :garden(none) | :wild(none) => reply is :refused(_)
    :quit => reply is :goodbye
  }
}

// Chilled or not, the night that `again` starts is won by the way that `almanac` gives.
pub proof fn every_game_can_be_won(game: Game) {
  claim if midnight_of(game) returns midnight {
    blizzard.is_sure_to_win(midnight, game.plot.almanac)
  }
}

// A typed move is played if the rules allow it, and then it's exactly one turn.
spec fn has_obeyed(before: Game, order: Order, after: Game, reply: Reply) -> Bool {
  move = order.to_move(before.night)
  if before.night.is_dawn() or not is_allowed(before.night, move) { return reply is :refused(_) }
  reply is :lines(_)
    and is_one_turn(before, move, after)
    and is_fair_turn(before.night, after.night)
}

// The lamb has made this move and no other. Frost has then made one lawful spread, which is the one
// that it chooses by looking three turns ahead.
spec fn is_one_turn(before: Game, move: Move, after: Game) -> Bool {
  before.night.to_move is :lamb
    and not before.night.is_dawn()
    and before.night.after_move(move) returns moved
    and after.newest_frost == frost.decide(moved, depth: 6).choice
    and is_lawful(moved, after.newest_frost)
    and after.night == moved.after_spread(after.newest_frost)
    and after.plot == before.plot
}

// No move buys time or costs more than a turn, and Frost never gets two squares for it.
spec fn is_fair_turn(before: Night, after: Night) -> Bool {
  after.turns_left == before.turns_left - 1 and 0 <= frosted(after) - frosted(before) <= 1
}

// Sleeping lasts until dawn, and leaves the wool as it lies. A lamb that's been told that it can
// sleep, and does, wins.
spec fn has_slept(before: Game, after: Game, reply: Reply) -> Bool {
  (reply is :lines(_)) == not before.night.is_dawn()
    and after.night.is_dawn()
    and after.plot == before.plot
    and has_lain_still(before.night, after.night)
    and after.night.is_won() == is_won_asleep(before.night)
    and if before.prompt() returns prompt and prompt == you_can_sleep { after.night.is_won() }
}

// Only frost has changed, and it has only grown, by at most a square for each turn that has passed.
spec fn has_lain_still(before: Night, after: Night) -> Bool {
  after.strand == before.strand
    and after.stitches == before.stitches
    and after.ground == before.ground
    and (every square in 0..square_count {
      if before.frost[square] { after.frost[square] }
    })
    and frosted(after) - frosted(before) <= before.turns_left - after.turns_left
}

spec fn frosted(night: Night) -> Int { night.frost.count(is_frozen => is_frozen) }

// It's midnight in the game's garden.
spec fn has_started(game: Game, reply: Reply) -> Bool {
  reply is :lines(_)
    and game.night == midnight_of(game)
    and game.night.stitches == 24
    and game.night.turns_left == 12
}

spec fn midnight_of(game: Game) -> Night {
  if game.plot.chilled_at is none {
    game.plot.garden.at_midnight()
  } else {
    Night.new(game.plot.layout)
  }
}

// A chill starts the same garden over, and whatever came before, only its own frost is added.
spec fn has_chilled(before: Game, square: Square, after: Game, reply: Reply) -> Bool {
  garden = before.plot.garden
  if Plot.chilled(garden, square) returns chilled {
    after.plot.garden == garden
      and after.plot == chilled
      and has_started(after, reply)
      and differs_by_frost_at(garden.at_midnight(), after.night, square)
      and not is_won_asleep(after.night)
  } else {
    reply is :refused(_)
  }
}

spec fn has_visited_next(before: Game, after: Game, reply: Reply) -> Bool {
  match before.plot.garden {
    :tended(:long_border) => has_visited_wild(after, 1, reply)
    :tended(tended) => has_visited(after, Int(tended) + 2, reply)
    :wild(number) => has_visited_wild(after, number + 1, reply)
  }
}

// It's midnight in the garden with this number, unchilled, or else there's no such garden.
spec fn has_visited(game: Game, number: Int, reply: Reply) -> Bool {
  if not 1 <= number <= 6 { return reply is :refused(_) }
  game.plot.garden is :tended(tended)
    and Int(tended) == number - 1
    and game.plot.chilled_at is none
    and has_started(game, reply)
}

spec fn has_visited_wild(game: Game, number: Int, reply: Reply) -> Bool {
  if not 1 <= number <= 999 { return reply is :refused(_) }
  game.plot.garden is :wild(opened)
    and opened == number
    and game.plot.chilled_at is none
    and has_started(game, reply)
}
