// Looks for a way to win a garden that wasn't laid out round one.
import ./blizzard
import ./board { Direction, Square }
import ./commands { Order }
import ./night { Night }
import ./trail { Trail }

// Returns the fewest runs that outlast the blizzard. It tries every series of runs, but never
// knits or waits.
pub fn find_way(midnight: Night) -> List<Order>? {
  require midnight.to_move is :lamb

  var trails = Deque.of([Trail(midnight)])
  var laid = Set<List<Square>>()
  while trails.pop_front() is some(trail) {
    night = trail.night
    if blizzard.spared(night.ground, trail.reached) < night.survivors_needed() { continue }
    if blizzard.weathers(night, trail.reached, []) { return trail.runs }
    if night.is_dawn() { continue }

    for direction in Direction.all {
      for distance in reverse 1..=trail.room_to_run(direction) {
        // Shorter trails come first, and laying the same wool later can't do better.
        if not laid.add(trail.strand_after(direction, distance)) { continue }
        var longer = trail
        longer.run(direction, distance)
        trails.push_back(longer)
      }
    }
  }

  none
}
