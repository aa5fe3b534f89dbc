import ./fixtures { entry_on, plain, pot_with, roomy }
import ./pot { Event }

fn clues_from(events: [(Int, Event)]) -> List<(Int, Feel)> {
  gather(pot_with(:basil, 100, events).entries).clues.map(clue => (Int(clue.days_after), clue.feel))
}

test "each check is timed from the watering before it" {
  clues = clues_from([
    (0, :watered), (2, :checked(:wet, false)), (5, :checked(:dry, true)),
    (8, :checked(:damp, false)),
  ])
  expect clues == [(2, :wet), (5, :dry), (3, :damp)]
}

test "a check says nothing before any watering, or on the day of one" {
  expect clues_from([
    (0, :checked(:damp, false)), (3, :checked(:dry, true)), (3, :checked(:dry, true)),
  ]) == []
}

test "after a day's first check, only dry soil is timed until the next day" {
  (wet, damp) = (Event.checked(:wet, false), Event.checked(:damp, false))
  clues = clues_from([(0, :watered), (2, damp), (2, wet), (3, wet), (3, :checked(:dry, false))])
  expect clues == [(2, :damp), (3, :wet), (3, :dry)]
}

test "soil that's left dry is only timed once" {
  clues = clues_from([
    (0, :watered), (4, :checked(:dry, false)), (9, :checked(:dry, false)),
    (12, :checked(:wet, false)),
  ])
  expect clues == [(4, :dry)]
}

test "a drying that spans two climates isn't timed" {
  moved = entry_on(2, :checked(:damp, false), climate: :sunny)
  expect gather([entry_on(0, :watered), moved, entry_on(3, :checked(:dry, false))]).clues == []
}

test "a repotting leaves no evidence" {
  basil =
    pot_with(:basil, 0, [(0, :watered), (4, :checked(:dry, true)), (5, :repotted(plain, roomy))])
  expect gather(basil.entries) == Evidence {}
}
