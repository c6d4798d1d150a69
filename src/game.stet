// A sitting at the game: it takes the lines that the player types, and returns the lines to print.
import ./board { Square }
import ./commands { Order }
import ./forecast
import ./frost
import ./gardens { Garden }
import ./help
import ./narration
import ./night { Night }
import ./packet
import ./paper
import ./sowing

const screen_width = 80

pub type Reply = lines(List<Text>) | refused(Text) | goodbye

pub type Game { garden: Garden, night: Night, newest_frost: Square? = none }
  // Frost has always had its one answer by the time that the player is asked again.
  claim @night.to_move is :lamb

pub fn Game.new(garden: Garden) -> Game { Game { garden, night: garden.at_midnight() } }

pub fn Game.opening(self) -> List<Text> { rules() + @view([]) }

pub fn Game.respond(edit self, line: Str) -> Reply {
  // A move that can't be made, or a line that isn't understood, costs nothing.
  claim if result is :refused(_) { identical(self, old self) }

  command = commands.parse(line)
    else return :refused("That isn't something a lamb can do. Try n, e 2, knit, wait or help.")
  match command {
    :order(_) | :sleep if @night.is_dawn() => :refused("The night is over. {@prompt()}")
    :order(order) => @obey(order)
    :sleep => @sleep()
    :look => :lines(@view([]))
    :help => :lines(rules())
    :almanac => :lines(help.almanac(@garden))
    :again => @visit(@garden.number())
    :next => @visit(@garden.number() + 1)
    :garden(number) => @visit(number)
    :list_gardens => :lines(help.garden_list())
    :quit => :goodbye
  }
}

// Starts a new night, with the lamb whole again.
fn Game.visit(edit self, number: Int) -> Reply {
  garden = Garden.from_number(number)
    else return :refused("There are only {Garden.all.size} gardens. Type gardens to see them.")
  self = Game.new(garden)
  :lines(@view([]))
}

fn rules() -> List<Text> { help.rules.lines().map(line => "{line}") }

fn Game.obey(edit self, order: Order) -> Reply {
  proved require not @night.is_dawn()

  move = order.to_move(@night)
  moved = @night.after_move(move) catch reason {
    return :refused(narration.refusal(reason, @night))
  }

  lambs_news = narration.lambs_move(move, @night, moved)
  frosts_news = @let_frost_answer(moved)
  :lines(@view([lambs_news, frosts_news]))
}

fn Game.sleep(edit self) -> Reply {
  var news: List<Text> = ["You tuck in what's left of you, and sleep."]
  while not @night.is_dawn() {
    still = @night.after_move(:wait) catch _ { panic("the lamb can always wait") }
    news.push_unique(@let_frost_answer(still))
  }

  :lines(@view(news))
}

fn Game.let_frost_answer(edit self, moved: Night) -> Text {
  proved require moved.to_move is :frost

  decision = frost.decide(moved)
  @night = moved.after_spread(decision.choice)
  @newest_frost = decision.choice
  narration.frosts_move(decision, moved)
}

// The packet, the news of the turn, and then what the player can do next.
fn Game.view(self, news: [Text]) -> List<Text> {
  var lines: List<Text> = [""]
  lines.append(packet.draw(@garden, @night, @newest_frost))
  for item in news { lines.append(paper.paragraph("", item, screen_width)) }
  if @night.is_dawn() {
    lines.push("")
    lines.append(sowing.instructions(@garden, @night))
  }

  lines.push(@prompt())
  lines
}

fn Game.prompt(self) -> Text {
  if @night.is_won() {
    has_next = @garden.number() < Garden.all.size
    return if has_next {
      "Type next for another garden, again, or quit."
    } else {
      "That was the last garden. Type again, gardens or quit."
    }
  }

  needed = @night.survivors_needed()
  if @night.is_dawn() {
    "Type again to try once more, almanac for a way to win, gardens, or quit."
  } else if @night.survivors() < needed {
    "Too many have frozen to win. Save what you can, or type again."
  } else if forecast.seedlings_out_of_reach(@night) >= needed {
    "Enough are out of Frost's reach. You can sleep, save more, or dare to knit."
  } else {
    "Which way? (n, e, s, w, knit, wait, help)"
  }
}
