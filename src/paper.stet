// Lays out text. Every character that the game prints is one column wide.
import unicode/wrapping

pub fn pad(text: Str, width: Int) -> Text {
  require text.char_count() <= width

  text + " ".repeat(width - text.char_count())
}

// Puts `left` and `right` at the two ends of a line.
pub fn justify(left: Str, right: Str, width: Int) -> Text {
  pad(left, width - right.char_count()) + right
}

// A ruled line, with a title at one end and a note at the other.
pub fn heading(title: Str, note: Str, width: Int) -> Text {
  "{title} {"╌".repeat(width - title.char_count() - note.char_count() - 2)} {note}"
}

// Wraps the text in a column to the right of its label.
pub fn paragraph(label: Str, text: Str, width: Int) -> List<Text> {
  indent = label.char_count()
  var lines = wrapping.at_spaces(text, F64(width - indent), word => F64(word.char_count()))
  for index, edit line in lines {
    line.insert(0, pad(if index == 0 { label } else { "" }, indent))
  }

  lines
}

// Joins phrases as in "a, b and c".
pub fn in_words(phrases: [Text]) -> Text {
  require not phrases.is_empty()

  last = phrases.size - 1
  if last == 0 { phrases[0] } else { "{phrases[..last].join(", ")} and {phrases[last]}" }
}

// Draws the edge of a packet round lines of at most this width.
pub fn frame(lines: [Text], width: Int) -> List<Text> {
  edge = "─".repeat(width + 2)
  var framed: List<Text> = ["╭{edge}╮"]
  for line in lines { framed.push("│ {pad(line, width)} │") }
  framed.push("╰{edge}╯")
  framed
}

expect frame([justify("é", "b", 4)], 4) == ["╭──────╮", "│ é  b │", "╰──────╯"]
expect paragraph("1. ", "sow in rows", 9) == ["1. sow in", "   rows"]
