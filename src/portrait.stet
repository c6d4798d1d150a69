// The lamb's portrait, and the parts that it loses as it unravels.
import ./night { Stitches, fleece }

// These are in the order that they unravel. The last stitch, which is the nose, belongs to none.
pub table Part | length: Int | phrase: Str {
  tail         | 2           | "your tail"
  haunch       | 4           | "a haunch"
  first_ear    | 2           | "an ear"
  hind_leg     | 1           | "a hind leg"
  back         | 5           | "your back"
  forelegs     | 2           | "both forelegs"
  chest        | 3           | "your chest"
  second_ear   | 2           | "the other ear"
  topknot      | 1           | "your topknot"
  face         | 1           | "your face"
}

// Lists the parts that are wholly gone from a lamb of this size.
pub fn lost_parts(stitches: Stitches) -> List<Part> {
  var lost = List<Part>(), spent = fleece - stitches
  for part in Part.all {
    if spent < part.length { break }
    lost.push(part)
    spent -= part.length
  }

  lost
}

// Returns the part that's begun to unravel but isn't gone, if there is one.
pub fn fraying_part(stitches: Stitches) -> Part? {
  lost = lost_parts(stitches)
  if lost.sum(part => part.length) < fleece - stitches { Part.all[lost.size] } else { none }
}

// Beside each row of the picture is the stitch that each character goes with: `a` is the first to
// be spent, `w` is the 23rd, and `x` is the last stitch, with the button eyes.
const picture: List<(Text, Text)> = [
  (`        ,@@@,                  `, `        vvvvv                  `),
  (` .---. @@@@@@@ .---.           `, ` ttuuu vvvvvvv hhhgg           `),
  (` '--._( o   o )_.--'           `, ` ttuuuw x   x whhhgg           `),
  (`       \  v  /vvvvvvvvv@@@.  ,@`, `       w  x  wnnmmllkkjfeed  aa`),
  (`      vv'-^-'vvvvvvvvv@@@@@@-' `, `      sswwwwwrqnnmmlkjffeeddbb `),
  (`      vvvvvvvvvvvvvvvv@@@@@@   `, `      ssssrrrqqnnmllkjffeedd   `),
  (`       vvvvvvvvvvvvvvvv@@@@'   `, `       ssrrrqqqnnmmlkjjfeedd   `),
  (`        ||  ||      ||  ||     `, `        pp  oo      ii  cc     `),
  (`        ""  ""      ""  ""     `, `        pp  oo      ii  cc     `),
]

// A loose end of yarn hangs from the stitch that will go next.
pub fn draw(stitches: Stitches) -> List<Text> {
  next_to_go = u8('a' + (fleece - stitches))
  loose_row = picture.find_last_where(((_, order)) => order.has(next_to_go))
  var rows = List<Text>()
  for index, (marks, order) in picture {
    var row = ""
    for at, mark in marks.bytes {
      row.push_char(if order[at] >= next_to_go { Char(mark) } else { ' ' })
    }

    rows.push(row.trim_end() + if index == loose_row { "~~" } else { "" })
  }

  rows
}
