// Looks for a way to win a garden that wasn't laid out round one.
import ./blizzard { Blizzard }
import ./board { Direction, Square }
import ./night { Night }

// The runs so far as they'd be typed, a sample night after them, and where the blizzard has got to.
data Trail { words: List<Text>, night: Night, reached: Blizzard } where night.to_move is :lamb

// Returns the fewest runs that outlast the blizzard, as the player would type them. It tries every
// series of runs, but never knits or waits.
pub fn find_way(midnight: Night) -> Text? {
  require midnight.to_move is :lamb

  var trails = Deque.of([Trail { words: [], night: midnight, reached: midnight.frost }])
  var laid = Set<List<Square>>()
  while trails.pop_front() is some(trail) {
    night = trail.night
    if blizzard.spared(night.ground, trail.reached) < night.survivors_needed() { continue }
    if blizzard.weathers(night, trail.reached, []) { return trail.words.join(" ") }
    if night.is_dawn() { continue }

    for direction in Direction.all {
      for distance in reverse 1..=blizzard.room_to_run(night, direction, trail.reached) {
        moved = night.after_move(:run(direction, distance)) catch _ { panic("the way is clear") }

        // Shorter trails come first, and laying the same wool later can't do better.
        if not laid.add(moved.strand) { continue }
        trails.push_back(Trail {
          words: trail.words + ["{direction.name[..1]}{distance}"],
          night: moved.after_spread(moved.frost_choices().first()),
          reached: blizzard.spread(trail.reached, moved),
        })
      }
    }
  }

  none
}
