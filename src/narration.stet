// Tells the player what just happened, or why it couldn't.
import ./board
import ./frost { Decision }
import ./night { Move, Night, Obstacle, Refusal, dash }
import ./paper
import ./portrait

pub fn lambs_move(move: Move, before: Night, after: Night) -> Text {
  action: Text = match move {
    :run(direction, distance) => "You run {distance} {direction.name}."
    :knit(distance) => "You knit up {distance.with_noun("stitch", "stitches")}."
    :wait => "You keep still."
  }

  was_lost = portrait.lost_parts(before.stitches).map(part => "{part.phrase}")
  is_lost = portrait.lost_parts(after.stitches).map(part => "{part.phrase}")
  if is_lost.size > was_lost.size {
    "{action} You lose {paper.in_words(is_lost[was_lost.size..])}."
  } else if is_lost.size < was_lost.size {
    "{action} You get back {paper.in_words(was_lost[is_lost.size..])}."
  } else {
    action
  }
}

pub fn frosts_move(decision: Decision, night: Night) -> Text {
  square = decision.choice else return "Frost feels along the wool, and finds nowhere to go."
  thought = "Frost weighs {decision.futures.with_commas()} {if decision.futures == 1 { "future" } else { "futures" }}"
  if night.ground[square] is :seedling(plant) {
    "{thought}, and freezes the {plant.name} at {board.name(square)}."
  } else {
    "{thought}, and spreads to {board.name(square)}."
  }
}

pub fn refusal(reason: Refusal, night: Night) -> Text {
  match reason {
    :blocked(obstacle) => in_the_way(obstacle)
    :beyond_dash => "At your size you can only go {dash(night.stitches)} squares in a turn."
    :too_little_to_knit => "You only have {night.wool_on_ground()} on the ground to knit up."
  }
}

table in_the_way(obstacle: Obstacle) -> Str {
  :wall        => "You would run into the garden wall."
  :stone       => "There's a stone in the way."
  :seedling    => "You would trample a seedling."
  :frost       => "You can't run over frost."
  :wool        => "You can't cross your own wool. Type knit to follow it back."
  :last_stitch => "That would spend your last stitch, and the last stitch is you."
}
