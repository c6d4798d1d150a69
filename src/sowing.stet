// The sowing instructions that close a night: what grew, and what it cost.
import ./board { square_count }
import ./night { Night, Stitches, fleece }
import ./paper
import ./plants { Plant }
import ./plot { Plot }
import ./portrait

const width = 72

pub fn instructions(plot: Plot, night: Night) -> List<Text> {
  require night.is_dawn()

  var lines: List<Text> = [paper.justify("SOWING INSTRUCTIONS", plot.full_name(), width), ""]
  lines.push(paper.heading("WHAT GREW", "{night.survivors()} of {night.seedlings()}", width))
  for plant in plants_in(night, is_frozen: false) {
    lines.append(entry(plant.title(), harvest(plant)))
  }

  if night.survivors() == 0 { lines.append(entry("Nothing", "The bed is very tidy.")) }
  if night.casualties() > 0 {
    names = plants_in(night, is_frozen: true).map(plant => "the {plant.name}")
    lines.append(entry("Lost", "Frost took {paper.in_words(names)}. Sow again in June."))
  }

  lines.append([
    "",
    paper.heading("WHAT IT COST", "{night.wool_on_ground()} of {fleece} stitches", width),
  ])
  lines.append(entry("Mulch", cost(night.stitches)))
  lines.append(entry("Aftercare", aftercare(night.stitches)))
  lines.append(["", verdict(night)])
  paper.frame(lines, width)
}

fn entry(label: Str, text: Str) -> List<Text> { paper.paragraph(paper.pad(label, 11), text, width) }

fn plants_in(night: Night, is_frozen: Bool) -> List<Plant> {
  var found = List<Plant>()
  for square in 0..square_count {
    if night.ground[square] is :seedling(plant) and night.frost[square] == is_frozen {
      found.push(plant)
    }
  }

  found
}

table harvest(plant: Plant) -> Str {
  :bean     => "Provide a pole. Over the wall by July, and still going."
  :cucumber => "Water daily. Eleven fruits, each with a slight cable twist."
  :dill     => "Do not move. Grows soft and feathery, in imitation of you."
  :fennel   => "Earth up well. Fattens in overlapping layers, like cardigans."
  :gourd    => "Dry until it rattles. A wren moves in, and lines it with wool."
  :lettuce  => "Thin to a hand apart. Forms a good, firm, grateful heart."
  :marrow   => "Pick small. Nobody does, and it takes second prize."
  :okra     => "Dislikes cold. Never finds out how close it came."
  :pea      => "Give twigs to climb. Every tendril tries to tie your knot."
  :radish   => "Ready in four weeks, still pink from the excitement."
  :squash   => "Allow a yard each way. Takes three, and keeps until spring."
  :tomato   => "Tie in with something soft. Warm to the touch all August."
}

fn cost(stitches: Stitches) -> Text {
  if stitches == fleece { return "None. You kept every stitch." }
  var phrases = portrait.lost_parts(stitches).map(part => "{part.phrase}")
  if portrait.fraying_part(stitches) is some(part) { phrases.push("some of {part.phrase}") }
  "Apply {paper.in_words(phrases)}."
}

table aftercare(stitches: Stitches) -> Str {
  1       => "One stitch is enough to cast on from. The gardener finds it at seven, puts down the watering can, and goes in for the needles."
  2..=6   => "Carry indoors in one hand. Stand on the windowsill, facing the garden."
  7..=12  => "Reknit by midsummer. The new wool will not quite match."
  13..=18 => "Darn on a wet afternoon. May always lean a little to one side."
  19..=23 => "Tuck in the loose end. From the front, nobody would know."
  else    => "Brush off the dew, and dry flat."
}

fn verdict(night: Night) -> Text {
  if not night.is_won() {
    return "FROST WINS. {night.survivors_needed()} had to see the dawn."
  }

  if night.casualties() == 0 {
    "YOU WIN. Every seedling saw the dawn."
  } else {
    "YOU WIN. Most of the seedlings saw the dawn."
  }
}
