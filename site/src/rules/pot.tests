import ./fixtures { entry_on, plain, pot_with, roomy }

test "only a watering changes the last watering date" {
  var fern = pot_with(:boston_fern, 0, [])
  fern.record(entry_on(1, :checked(:dry, false)))
  expect fern.last_watered() is none
  fern.record(entry_on(2, :checked(:dry, true)))
  fern.record(entry_on(4, :checked(:wet, false)))
  fern.record(entry_on(5, :repotted(plain, roomy)))
  expect fern.last_watered() == 2
  fern.record(entry_on(5, :watered))
  expect fern.last_watered() == 5
}

test "an entry can't go at the end if it's dated before the latest one" {
  var fern = pot_with(:boston_fern, 0, [(5, :watered)])
  expect fern.record(entry_on(4, :watered)) fails OutOfOrder { latest: 5 }
}

test "only erasing the latest repotting brings back a container" {
  clay = Container { size: :small, material: :terracotta }
  var fern = pot_with(:boston_fern, 0, [])
  fern.record(entry_on(1, :repotted(plain, roomy)))
  fern.record(entry_on(2, :repotted(roomy, clay)))
  (first, second) = (fern.entries[0], fern.entries[1])
  fern.erase(first)
  expect fern.planting.container == clay
  fern.erase(first)
  expect fern.entries.size == 1
  fern.erase(second)
  expect fern.planting.container == plain
}

test "whichever repottings are taken back, the plant is where the others put it" (
  containers: List<Container>,
  picks: List<(u8, Bool)>,
) {
  var fern = pot_with(:boston_fern, 0, [])
  for day, container in containers {
    fern.record(entry_on(day, :repotted(fern.planting.container, container)))
  }

  var left = copy fern.entries
  for (pick, is_undone) in picks[..min(picks.size, left.size)] {
    entry = left.remove(pick % left.size)
    if is_undone { fern.undo([entry]) } else { fern.erase(entry) }
    expect fern.entries.map(it => it.id) == left.map(it => it.id)
    expected = if left.last()?.event is some(:repotted(_, to)) { to } else { plain }
    expect fern.planting.container == expected
  }
}

test "a forgotten entry goes after those of its own day, in the room of the one before" {
  var fern = pot_with(:boston_fern, 0, [])
  for (day, climate) in [(2, Climate.humid), (4, :shady), (4, :sunny), (6, :heated)] {
    fern.record(entry_on(day, :watered, climate: climate))
  }

  (day, at, climate) =
    each((1, 0, Climate.humid), (2, 1, :humid), (3, 1, :humid), (4, 3, :sunny), (5, 3, :sunny))
  before = copy fern
  made = fern.insert(99, day, :watered, :unmarked)
  entry = Entry { id: 99, day, climate, event: :watered }
  expect fern.entries == before.entries[..at] + [entry] + before.entries[at..]
  fern.undo_insertion(made)
  expect fern == before
}
