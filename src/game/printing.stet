// Puts the game's replies together, and fits them to the screen.
part of game

import ../packet
import ../paper
import ../sowing

const screen_width = 80
const you_can_sleep = "Enough are out of Frost's reach. You can sleep, save more, or dare to knit."

pub fn Game.opening(self) -> List<Text> { rules() + @view([]) }

fn rules() -> List<Text> { help.rules.lines().map(line => "{line}") }

fn refuse(reason: Str) -> Reply { :refused(wrap(reason)) }
fn wrap(text: Str) -> List<Text> { paper.paragraph("", text, screen_width) }

// The packet, the news of the turn, and then what the player can do next.
fn Game.view(self, news: [Text]) -> List<Text> {
  var lines: List<Text> = [""]
  lines.append(packet.draw(@plot, @night, @newest_frost))
  for item in news { lines.append(wrap(item)) }
  if @night.is_dawn() {
    lines.push("")
    lines.append(sowing.instructions(@plot, @night))
  }

  lines.append(wrap(@prompt()))
  lines
}

fn Game.prompt(self) -> Text {
  claim if result == you_can_sleep { forecast.is_safe_to_sleep(@night) }

  if @night.is_won() {
    has_next = @plot.garden.next() is not none
    return if has_next {
      "Type next for another garden, again, or quit."
    } else {
      "That was the last garden. Type again, gardens or quit."
    }
  }

  if @night.is_dawn() {
    "Type again to try once more, almanac for a way to win, gardens, or quit."
  } else if @night.survivors() < @night.survivors_needed() {
    "Too many have frozen to win. Save what you can, or type again."
  } else if forecast.is_safe_to_sleep(@night) {
    you_can_sleep
  } else {
    "Which way? (n, e, s, w, knit, wait, help)"
  }
}
