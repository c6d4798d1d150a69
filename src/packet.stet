// Prints a turn: the garden as the back of a seed packet, and the lamb beside it.
import ./board { Square, square_count }
import ./forecast { Forecast }
import ./night { Night, dash, turns_in_a_night }
import ./paper
import ./plants { Plant }
import ./plot { Plot }
import ./portrait

const width = 41

// `newest_frost` is the square that Frost has just taken.
pub fn draw(plot: Plot, night: Night, newest_frost: Square?) -> List<Text> {
  spreads = forecast.of(night)
  var lines: List<Text> = [
    paper.justify(plot.garden.title().upper_ascii(), "No. {plot.garden.number()}", width),
    plot.blurb(),
  ]
  lines.append(sowing_plan(night, spreads, newest_frost))
  goal = "save {night.survivors_needed()} of {night.seedlings()}"
  lines.push(paper.heading("CONTENTS", goal, width))
  lines.append(contents(night, spreads))
  lines.push(paper.heading("SEASON", "{night.turns_left.with_noun("turn", "turns")} left", width))
  lines.push(season(night))

  var rows = paper.frame(lines, width)
  for index, line in lamb_panel(night) {
    if not line.is_empty() { rows[index + 1].add("  {line}") }
  }

  rows
}

fn sowing_plan(night: Night, spreads: Forecast, newest_frost: Square?) -> List<Text> {
  wall = "━━━".repeat(board.width)
  var lines: List<Text> = ["     a  b  c  d  e  f  g  h  i  j  k", "   ┏{wall}┓"]
  for row in 0..board.height {
    var line = " {row + 1} ┃"
    for square in row * board.width..(row + 1) * board.width {
      line.add(
        cell(night, square, is_snug: spreads[square] is none, is_newest: newest_frost == square)
      )
    }

    lines.push(line + "┃" + compass(row))
  }

  lines.push("   ┗{wall}┛")
  lines
}

table compass(row: Int) -> Str {
  2    => " n"
  3    => "w+e"
  4    => " s"
  else => ""
}

// A square is three columns wide, which makes it look about square.
fn cell(night: Night, square: Square, is_snug: Bool, is_newest: Bool) -> Text {
  if night.strand.find(square) is some(index) { return wool_cell(night.strand, index) }
  match night.ground[square] {
    :stone => "▓▓▓"
    :seedling(plant) => seedling_cell(plant, night.frost[square], is_snug)
    :soil if night.frost[square] => if is_newest { ">*<" } else { "***" }
    :soil => if is_snug { " ° " } else { " · " }
  }
}

fn seedling_cell(plant: Plant, is_frozen: Bool, is_snug: Bool) -> Text {
  letter = Char(plant.letter)
  if is_frozen { "*{letter.lower_ascii()}*" } else if is_snug { "({letter})" } else { " {letter} " }
}

// Joins a square of the strand to the ones before and after it.
fn wool_cell(strand: [Square], index: Int) -> Text {
  joins = [index - 1, index + 1].filter_map(
    other => board.direction_to(strand[index], try strand.get(other))
  )
  middle = if index == strand.size - 1 {
    "@"
  } else if index == 0 {
    "o"
  } else {
    yarn(joins.has(:north), joins.has(:south), joins.has(:east))
  }

  "{if joins.has(:west) { "─" } else { " " }}{middle}{if joins.has(:east) { "─" } else { " " }}"
}

// The yarn leaves by two sides, so three of them tell its shape.
table yarn(north: Bool, south: Bool, east: Bool) -> Str {
  true  | true  | _     => "│"
  true  | false | true  => "╰"
  true  | false | false => "╯"
  false | true  | true  => "╭"
  false | true  | false => "╮"
  false | false | _     => "─"
}

// Lists the seedlings in two columns, each with how near Frost is to it.
fn contents(night: Night, spreads: Forecast) -> List<Text> {
  var entries = List<Text>()
  for square in 0..square_count {
    :seedling(plant) = night.ground[square] else continue
    state: Text = match spreads[square] {
      none => "snug"
      some(0) => "frozen"
      some(needed) => "{needed} away"
    }

    mark = seedling_cell(plant, night.frost[square], spreads[square] is none)
    entries.push(paper.pad("{mark} {paper.pad(plant.title(), 8)} {state}", 20))
  }

  entries.chunks(2).map(pair => pair.join(" "))
}

// The hours from midnight to six, drawn like a packet's chart of months.
fn season(night: Night) -> Text {
  spent = turns_in_a_night - night.turns_left
  "midnight {"██".repeat(spent)}{"░░".repeat(night.turns_left)} dawn"
}

fn lamb_panel(night: Night) -> List<Text> {
  var lines: List<Text> = ["YOU, knitted in 100% wool", ""]
  lines.append(portrait.draw(night.stitches))
  lines.append([
    "",
    "{"v".repeat(night.stitches)}{"~".repeat(night.wool_on_ground())}",
    "{night.stitches} on you + {night.wool_on_ground()} on the ground",
    "Dash: up to {dash(night.stitches)} squares",
  ])
  if portrait.lost_parts(night.stitches).last() is some(part) {
    lines.push("Latest loss: {part.phrase}")
  }

  lines
}
