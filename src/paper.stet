// Lays out text. Every character that the game prints is one column wide.

pub fn pad(text: Str, width: Int) -> Text {
  require text.char_count() <= width

  text + " ".repeat(width - text.char_count())
}

// Puts `left` and `right` at the two ends of a line.
pub fn justify(left: Str, right: Str, width: Int) -> Text {
  pad(left, width - right.char_count()) + right
}

// Draws the edge of a packet round lines of at most this width.
pub fn frame(lines: [Text], width: Int) -> List<Text> {
  edge = "─".repeat(width + 2)
  var framed: List<Text> = ["╭{edge}╮"]
  for line in lines { framed.push("│ {pad(line, width)} │") }
  framed.push("╰{edge}╯")
  framed
}

expect frame([justify("é", "b", 4)], 4) == ["╭──────╮", "│ é  b │", "╰──────╯"]
