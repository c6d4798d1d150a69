// The printed rules, and the other pages that the player can ask for.
import ./commands { Order }
import ./gardens { Garden, Tended }
import ./grades { Grade }
import ./paper

pub const rules = """
  THE LAMB AND THE FROST
  It is the last cold night of spring, and you are a lamb knitted from 24
  stitches. Keep most of the seedlings unfrozen for 12 turns, until dawn.

  YOU run in a straight line, leaving a stitch on every square. You can't cross
  stones, seedlings, frost or wool, or spend your last stitch. You dash up to 3
  squares, and 1 more for every 6 stitches you've spent. Go back along your wool
  to knit it up again, uncovering whatever it sheltered.

  FROST then takes one square that shares a side with any frost, if there is
  one. It can't take a stone, wool or you, so a seedling that you loop is safe.
  Walls and stones can be part of a loop. It looks three turns ahead.

     @  you     o─╮ your wool    P  a seedling    ·  soil       *** frost
    ▓▓▓ stone   (P) snug        *p* frozen        °  sheltered  >*< new frost

    n e s w   run as far as you can     e 2     run just two squares
    knit      go back along your wool   knit 2  go back just two
    wait      let a turn pass           sleep   wait until dawn
    again     start this night over     almanac give away how to win
    gardens   list the first six        wild    tell of 999 more
    next      go on to the next garden
    chill f1  start over with more frost, on a bare square beside the wall.
              Refused if there's no sure way to win, or if sleeping would win.
    look, help, quit
  """

pub fn garden_list() -> List<Text> {
  var lines = Tended.all.map(
    garden => "  {Garden.tended(garden).number()}  {paper.pad(garden.title, 17)}{garden.blurb}"
  )
  lines.push("Type garden and a number, as in garden 2.")
  lines.push("There are 999 wild gardens too. Type wild to see their grades.")
  lines
}

pub fn grade_list() -> List<Text> {
  var lines = Grade.all.map(grade => {
    numbers = paper.pad("{grade.first} to {grade.last}", 12)
    "  {numbers}{paper.pad(grade.title, 12)}{grade.seedlings} seedlings, {grade.frosts} squares of frost"
  })

  lines.push("Type wild and a number, as in wild 37.")
  lines
}

pub fn almanac(way: [Order]) -> List<Text> {
  [
    "The almanac says: from midnight, type these a line at a time, and then sleep.",
    "  {way.map(order => order.spelling()).join(", ")}",
  ]
}
