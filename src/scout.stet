// Looks for a way to win a garden that wasn't laid out round one.
import ./blizzard { Blizzard }
import ./board { Direction, Square }
import ./commands { Order }
import ./night { Night }

// The runs so far, a sample night after them, and where the blizzard has got to.
data Trail { runs: List<Order>, night: Night, reached: Blizzard } where night.to_move is :lamb

// Returns the fewest runs that outlast the blizzard. It tries every series of runs, but never
// knits or waits.
pub fn find_way(midnight: Night) -> List<Order>? {
  require midnight.to_move is :lamb

  var trails = Deque.of([Trail { runs: [], night: midnight, reached: midnight.frost }])
  var laid = Set<List<Square>>()
  while trails.pop_front() is some(trail) {
    night = trail.night
    if blizzard.spared(night.ground, trail.reached) < night.survivors_needed() { continue }
    if blizzard.weathers(night, trail.reached, []) { return trail.runs }
    if night.is_dawn() { continue }

    for direction in Direction.all {
      for distance in reverse 1..=blizzard.room_to_run(night, direction, trail.reached) {
        moved = night.after_move(:run(direction, distance)) catch _ { panic("the way is clear") }

        // Shorter trails come first, and laying the same wool later can't do better.
        if not laid.add(moved.strand) { continue }
        trails.push_back(Trail {
          runs: trail.runs + [Order.go(direction, distance)],
          night: moved.after_spread(moved.frost_choices().first()),
          reached: blizzard.spread(trail.reached, moved),
        })
      }
    }
  }

  none
}
