import ./board { square_count }
import ./fixtures { night_in, orders_in, square }

test "the lamb stops short of the blizzard, and of whatever is in its way" {
  expect Trail(night_in("@....")).room_to_run(:east) == 3
  expect Trail(night_in("@..")).room_to_run(:east) == 2

  var reached = [false; square_count]
  reached[square("c1")] = true
  expect Trail { runs: [], night: night_in("@...."), reached }.room_to_run(:east) == 1
}

test "the blizzard spreads every way with each run, and on until dawn, but not over wool" {
  var trail = Trail(night_in("..*....P\n#####@"))
  strand = trail.strand_after(:north, 1)
  trail.run(:north, 1)
  expect strand == [square("f2"), square("f1")] and trail.night.strand == strand
  expect trail.runs == orders_in("n1") and trail.night.turns_left == 11
  expect trail.reached[..8] == [false, true, true, true, false, false, false, false]
  expect trail.reached_by_dawn()[..8] == [true, true, true, true, true, false, false, false]
}
