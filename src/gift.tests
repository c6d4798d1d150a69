import ./fixtures { layout_in, night_in }

test "a garden outlasts two moves unless they can shut Frost out" {
  expect not outlasts_two_moves(layout_in("*#P@"))
  expect not outlasts_two_moves(layout_in("*....P\n####@"))
  expect not outlasts_two_moves(layout_in("*....P\n####.\n###@."))
  expect outlasts_two_moves(layout_in("*....P\n####.\n@...."))
}

// After two turns Frost has ten left, and may have spent the two on going the wrong way.
test "a seedling that's more than ten away is out of reach after two moves" {
  expect outlasts_two_moves(layout_in("#.*........\n@#########.\n##########P"))
  expect not outlasts_two_moves(layout_in("#.*........\n@#########.\n#########P."))
}

test "most of the seedlings have to stay in reach, but not all" {
  expect outlasts_two_moves(layout_in("*..PB#D@"))
  expect not outlasts_two_moves(layout_in("*..P#BD@"))
}

test "a raid has to take most of the seedlings, whatever the first move" {
  expect invites_a_raid(night_in("*..PB#D@"))
  expect not invites_a_raid(night_in("*..P#BD@"))
  expect not invites_a_raid(night_in("*..PBD\n##@"))

  // Each of these is in reach, but there isn't time for both.
  expect not invites_a_raid(night_in(".....*.....\n.#########.\nP###D@####B"))
}
