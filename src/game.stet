// A sitting at the game: it takes the lines that the player types, and returns the lines to print.
// `Game.respond` has what each command does, and src/game/claims.stet what's promised of it.
part game/claims, game/printing

import ./board { Square }
import ./commands { Order }
import ./forecast
import ./frost
import ./gardens { Garden }
import ./help
import ./narration
import ./night { Night }
import ./plot { ChillRefusal, Plot }
import ./promise
import ./slumber { is_won_asleep }

const no_such_garden = "Gardens are numbered 1 to 6. Type gardens to see them, or wild for more."
const no_such_wild_garden = "Wild gardens are numbered 1 to 999."

pub type Reply = lines(List<Text>) | refused(List<Text>) | goodbye

pub type Game { plot: Plot, night: Night, newest_frost: Square? = none }
  // Frost has always had its one answer by the time that the player is asked again.
  claim @night.to_move is :lamb

pub fn Game.new(plot: Plot) -> Game { Game { plot, night: plot.at_midnight() } }

pub fn Game.respond(edit self, line: Str) -> Reply {
  claim is_as_promised(commands.parse(line), old self, self, result)

  // A move that can't be made, or a line that isn't understood, costs nothing.
  claim if result is :refused(_) { identical(self, old self) }
  claim (result is :goodbye) == (commands.parse(line) is some(:quit))

  command = commands.parse(line)
    else return refuse("That isn't something a lamb can do. Try n, e 2, knit, wait or help.")
  match command {
    :order(_) | :sleep if @night.is_dawn() => refuse("The night is over. {@prompt()}")
    :order(order) => @obey(order)
    :sleep => @sleep()
    :look => :lines(@view([]))
    :help => :lines(rules())
    :almanac => :lines(help.almanac(@plot.almanac))
    :again => @start(@plot)
    :chill(square) => @chill_at(square else return refuse(ChillRefusal.not_beside_wall.message))
    :next => @visit(@plot.garden.next() else return refuse(no_such_wild_garden))
    :garden(number) => @visit(Garden.from_number(number) else return refuse(no_such_garden))
    :list_gardens => :lines(help.garden_list())
    :wild(number) => @visit(Garden.from_wild_number(number) else return refuse(no_such_wild_garden))
    :list_grades => :lines(help.grade_list())
    :quit => :goodbye
  }
}

// Starts a new night, with the lamb whole again.
fn Game.start(edit self, plot: Plot) -> Reply {
  self = Game.new(plot)
  :lines(@view([]))
}

fn Game.visit(edit self, garden: Garden) -> Reply { @start(Plot.unchilled(garden)) }

fn Game.chill_at(edit self, square: Square) -> Reply {
  chilled = Plot.chilled(@plot.garden, square) catch reason { return refuse(reason.message) }
  @start(chilled)
}

fn Game.obey(edit self, order: Order) -> Reply {
  proved require not @night.is_dawn()

  move = order.to_move(@night)
  moved = @night.after_move(move) catch reason { return refuse(narration.refusal(reason, @night)) }

  lambs_news = narration.lambs_move(move, @night, moved)
  frosts_news = @let_frost_answer(moved)
  :lines(@view([lambs_news, frosts_news]))
}

fn Game.sleep(edit self) -> Reply {
  claim result is :lines(_) and @night.is_dawn() and @plot == old @plot
  claim has_lain_still(old @night, @night)
  claim if forecast.is_safe_to_sleep(old @night) { @night.is_won() }
  claim @night.is_won() == is_won_asleep(old @night)

  var news: List<Text> = ["You tuck in what's left of you, and sleep."]
  while not @night.is_dawn() {
    invariant if forecast.is_safe_to_sleep(old @night) { forecast.is_safe_to_sleep(@night) }
    invariant is_won_asleep(@night) == is_won_asleep(old @night)

    // If it was safe to sleep, it still is after each half of the turn.
    proof promise.outlasts_a_move(@night, :wait)
    still = @night.after_move(:wait) catch _ { panic("the lamb can always wait") }
    news.push_unique(@let_frost_answer(still))
    proof promise.outlasts_a_spread(still, @newest_frost)
  }

  proof promise.is_kept_at_dawn(@night)
  :lines(@view(news))
}

fn Game.let_frost_answer(edit self, moved: Night) -> Text {
  proved require moved.to_move is :frost

  decision = frost.decide(moved)
  @night = moved.after_spread(decision.choice)
  @newest_frost = decision.choice
  narration.frosts_move(decision, moved)
}
