// A sitting at the game: it takes the lines that the player types, and returns the lines to print.
part game/printing

import ./blizzard
import ./board { Square, square_count }
import ./commands { Order }
import ./forecast
import ./frost
import ./gardens { Garden }
import ./help
import ./narration
import ./night { Move, Night, is_allowed, is_lawful }
import ./plot { ChillRefusal, Plot, differs_by_frost_at }
import ./promise
import ./slumber { is_won_asleep }

const no_such_garden = "Gardens are numbered 1 to 6. Type gardens to see them, or wild for more."
const no_such_wild_garden = "Wild gardens are numbered 1 to 999."

pub type Reply = lines(List<Text>) | refused(List<Text>) | goodbye

pub type Game { plot: Plot, night: Night, newest_frost: Square? = none }
  // Frost has always had its one answer by the time that the player is asked again.
  claim @night.to_move is :lamb

pub fn Game.new(plot: Plot) -> Game { Game { plot, night: plot.at_midnight() } }

spec fn midnight_of(game: Game) -> Night {
  if game.plot.chilled_at is none {
    game.plot.garden.at_midnight()
  } else {
    Night.new(game.plot.layout)
  }
}

// Chilled or not, the night that `again` starts is won by the way that `almanac` gives.
pub proof fn every_game_can_be_won(game: Game) {
  claim if midnight_of(game) returns midnight {
    blizzard.is_sure_to_win(midnight, game.plot.almanac)
  }
}

// The lamb has made this move and no other. Frost has then made one lawful spread, which is the one
// that it chooses by looking three turns ahead.
spec fn is_one_turn(before: Game, move: Move, after: Game) -> Bool {
  before.night.to_move is :lamb
    and not before.night.is_dawn()
    and before.night.after_move(move) returns moved
    and after.newest_frost == frost.decide(moved, depth: 6).choice
    and is_lawful(moved, after.newest_frost)
    and after.night == moved.after_spread(after.newest_frost)
    and after.plot == before.plot
}

// Only frost has changed, and it has only grown, by at most a square for each turn that has passed.
spec fn has_lain_still(before: Night, after: Night) -> Bool {
  after.strand == before.strand
    and after.stitches == before.stitches
    and after.ground == before.ground
    and (every square in 0..square_count {
      if before.frost[square] { after.frost[square] }
    })
    and frosted(after) - frosted(before) <= before.turns_left - after.turns_left
}

spec fn frosted(night: Night) -> Int { night.frost.count(is_frozen => is_frozen) }

// It's midnight in the game's garden.
spec fn has_started(game: Game, reply: Reply) -> Bool {
  reply is :lines(_)
    and game.night == midnight_of(game)
    and game.night.stitches == 24
    and game.night.turns_left == 12
}

// It's midnight in the garden with this number, unchilled, or else there's no such garden.
spec fn has_visited(game: Game, number: Int, reply: Reply) -> Bool {
  if not 1 <= number <= 6 { return reply is :refused(_) }
  game.plot.garden is :tended(tended)
    and Int(tended) == number - 1
    and game.plot.chilled_at is none
    and has_started(game, reply)
}

spec fn has_visited_wild(game: Game, number: Int, reply: Reply) -> Bool {
  if not 1 <= number <= 999 { return reply is :refused(_) }
  game.plot.garden is :wild(opened)
    and opened == number
    and game.plot.chilled_at is none
    and has_started(game, reply)
}

pub fn Game.respond(edit self, line: Str) -> Reply {
  spec asked = commands.parse(line)
  spec before = old self

  // A move that can't be made, or a line that isn't understood, costs nothing.
  claim if result is :refused(_) { identical(self, old self) }
  claim if asked is none { result is :refused(_) }
  claim (result is :goodbye) == (asked is some(:quit))

  // Asking costs nothing either.
  claim if asked is some(:look | :help | :almanac | :list_gardens | :list_grades) {
    result is :lines(_) and identical(self, before)
  }

  // A typed move is played if the rules allow it, and then it's exactly one turn.
  claim if asked is some(:order(order)) {
    move = order.to_move(before.night)
    if not before.night.is_dawn() and is_allowed(before.night, move) {
      result is :lines(_) and is_one_turn(before, move, self)
    } else {
      result is :refused(_)
    }
  }

  // No move buys time or costs more than a turn, and Frost never gets two squares for it.
  claim if asked is some(:order(_)) and result is :lines(_) {
    @night.turns_left == before.night.turns_left - 1
      and 0 <= frosted(@night) - frosted(before.night) <= 1
  }

  // Sleeping lasts until dawn, and leaves the wool as it lies.
  claim if asked is some(:sleep) {
    (result is :lines(_)) == not before.night.is_dawn()
      and @night.is_dawn()
      and @plot == before.plot
      and has_lain_still(before.night, @night)
      and @night.is_won() == is_won_asleep(before.night)
  }

  // A lamb that's been told that it can sleep, and does, wins.
  claim if asked is some(:sleep) and before.prompt() == you_can_sleep { @night.is_won() }

  claim if asked is some(:again) { @plot == before.plot and has_started(self, result) }

  claim if asked is some(:next) {
    match before.plot.garden {
      :tended(:long_border) => has_visited_wild(self, 1, result)
      :tended(tended) => has_visited(self, Int(tended) + 2, result)
      :wild(number) => has_visited_wild(self, number + 1, result)
    }
  }

  claim if asked is some(:garden(some(number))) { has_visited(self, number, result) }
  claim if asked is some(:wild(some(number))) { has_visited_wild(self, number, result) }
  claim if asked is some(:garden(none) | :wild(none) | :chill(none)) { result is :refused(_) }

  // A chill starts the same garden over, and whatever came before, only its own frost is added.
  claim if asked is some(:chill(some(square))) {
    if Plot.chilled(before.plot.garden, square) returns chilled {
      @plot.garden == before.plot.garden
        and @plot == chilled
        and has_started(self, result)
        and differs_by_frost_at(before.plot.garden.at_midnight(), @night, square)
        and not is_won_asleep(@night)
    } else {
      result is :refused(_)
    }
  }

  command = commands.parse(line)
    else return refuse("That isn't something a lamb can do. Try n, e 2, knit, wait or help.")
  match command {
    :order(_) | :sleep if @night.is_dawn() => refuse("The night is over. {@prompt()}")
    :order(order) => @obey(order)
    :sleep => @sleep()
    :look => :lines(@view([]))
    :help => :lines(rules())
    :almanac => :lines(help.almanac(@plot.almanac))
    :again => @start(@plot)
    :chill(square) => @chill_at(square else return refuse(ChillRefusal.not_beside_wall.message))
    :next => @visit(@plot.garden.next() else return refuse(no_such_wild_garden))
    :garden(number) => @visit(Garden.from_number(number) else return refuse(no_such_garden))
    :list_gardens => :lines(help.garden_list())
    :wild(number) => @visit(Garden.from_wild_number(number) else return refuse(no_such_wild_garden))
    :list_grades => :lines(help.grade_list())
    :quit => :goodbye
  }
}

// Starts a new night, with the lamb whole again.
fn Game.start(edit self, plot: Plot) -> Reply {
  self = Game.new(plot)
  :lines(@view([]))
}

fn Game.visit(edit self, garden: Garden) -> Reply { @start(Plot.unchilled(garden)) }

fn Game.chill_at(edit self, square: Square) -> Reply {
  chilled = Plot.chilled(@plot.garden, square) catch reason { return refuse(reason.message) }
  @start(chilled)
}

fn Game.obey(edit self, order: Order) -> Reply {
  proved require not @night.is_dawn()

  move = order.to_move(@night)
  moved = @night.after_move(move) catch reason { return refuse(narration.refusal(reason, @night)) }

  lambs_news = narration.lambs_move(move, @night, moved)
  frosts_news = @let_frost_answer(moved)
  :lines(@view([lambs_news, frosts_news]))
}

fn Game.sleep(edit self) -> Reply {
  claim result is :lines(_) and @night.is_dawn() and @plot == old @plot
  claim has_lain_still(old @night, @night)
  claim if forecast.is_safe_to_sleep(old @night) { @night.is_won() }
  claim @night.is_won() == is_won_asleep(old @night)

  var news: List<Text> = ["You tuck in what's left of you, and sleep."]
  while not @night.is_dawn() {
    invariant if forecast.is_safe_to_sleep(old @night) { forecast.is_safe_to_sleep(@night) }
    invariant is_won_asleep(@night) == is_won_asleep(old @night)

    // If it was safe to sleep, it still is after each half of the turn.
    proof promise.outlasts_a_move(@night, :wait)
    still = @night.after_move(:wait) catch _ { panic("the lamb can always wait") }
    news.push_unique(@let_frost_answer(still))
    proof promise.outlasts_a_spread(still, @newest_frost)
  }

  proof promise.is_kept_at_dawn(@night)
  :lines(@view(news))
}

fn Game.let_frost_answer(edit self, moved: Night) -> Text {
  proved require moved.to_move is :frost

  decision = frost.decide(moved)
  @night = moved.after_spread(decision.choice)
  @newest_frost = decision.choice
  narration.frosts_move(decision, moved)
}
