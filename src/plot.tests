import ./fixtures

test "a chill takes the place of the blurb, and is added to the name" {
  unchilled = Plot.unchilled(:wild(37))
  expect unchilled.blurb() == "Hardy. Sows itself freely."
  expect unchilled.full_name() == "Wild Garden 37"

  chilled = Plot.chilled(:wild(37), fixtures.square("k4"))
  expect chilled.blurb() == "Chilled at k4."
  expect chilled.full_name() == "Wild Garden 37, chilled at k4"
}
