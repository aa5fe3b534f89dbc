import ./fixtures { plain }

test "the guide adjusts for the season, the room and the pot" {
  fern = Planting { kind: :boston_fern, container: plain }
  expect fern.hours_in(:summer, :ordinary) == 4 * 24 and fern.hours_in(:winter, :ordinary) == 8 * 24
  expect fern.hours_at(50, :ordinary) == 6 * 24
  expect fern.hours_in(:summer, :sunny) == 3 * 24 and fern.hours_in(:winter, :humid) == 10 * 24

  // Five days, times 75% for the size and 80% for the clay.
  basil = Planting { kind: :basil, container: Container { size: :small, material: :terracotta } }
  expect basil.hours_in(:winter, :ordinary) == 3 * 24
}

test "no first guess is quicker in winter" (planting: Planting, climate: Climate) {
  expect planting.hours_in(:winter, climate) >= planting.hours_in(:summer, climate)
}
