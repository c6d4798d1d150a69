// Runs the lamb ahead of the blizzard, to draft a garden or to scout one for a way to win.
import ./blizzard { Blizzard }
import ./board { Direction, Square }
import ./commands { Order }
import ./night { Distance, Night }

// The runs so far, a sample night after them, and where the blizzard has got to.
pub type Trail {
  pub readonly runs: List<Order>,
  pub readonly night: Night,
  pub readonly reached: Blizzard,
} where night.to_move is :lamb

pub fn Trail.new(midnight: Night) -> Trail {
  require midnight.to_move is :lamb

  Trail { runs: [], night: midnight, reached: midnight.frost }
}

// The farthest that the lamb can run this way without meeting the blizzard.
pub fn Trail.room_to_run(self, direction: Direction) -> Int {
  step = direction.east_step + direction.south_step * board.width
  longest = @night.longest_run(direction)
  var room = 0
  while room < longest and not @reached[@night.lamb() + step * (room + 1)] { room += 1 }
  room
}

// Plays one turn. The lamb has to have room for the run.
pub fn Trail.run(edit self, direction: Direction, distance: Distance) {
  proved require not @night.is_dawn()

  moved = @lambs_half(direction, distance)
  @runs.push(:go(direction, distance))
  @reached = blizzard.spread(@reached, moved)
  @night = blizzard.after_any_spread(moved)
}

// The wool that a run would leave, which costs far less to find than playing the turn does.
pub fn Trail.strand_after(self, direction: Direction, distance: Distance) -> List<Square> {
  proved require not @night.is_dawn()

  @lambs_half(direction, distance).strand
}

fn Trail.lambs_half(self, direction: Direction, distance: Distance) -> Night {
  proved require not @night.is_dawn()

  @night.after_move(:run(direction, distance)) catch _ { panic("the way is clear") }
}

// Where the blizzard gets to if the lamb sleeps from here.
pub fn Trail.reached_by_dawn(self) -> Blizzard {
  var reached = @reached
  for _ in 0..@night.turns_left { reached = blizzard.spread(reached, @night) }
  reached
}
