import ./fixtures { january, july, known, pot_with }
import ./pot { Event }

// The days from `start` to the next check and the next watering.
fn next_after(start: Int, events: [(Int, Event)]) -> (Int, Int)? {
  gathered = evidence.gather(pot_with(:ivy, start, events).entries)
  ((try next_day(:check, gathered, known)) - start, (try next_day(:water, gathered, known)) - start)
}

test "a pot is checked when it could be dry, and watered when it's likely to be" {
  expect next_after(january, []) is none
  expect next_after(january, [(0, :watered)]) == some((10, 12))
  expect next_after(july, [(0, :watered)]) == some((4, 5))
}

test "soil that still holds water puts both off" {
  expect next_after(january, [(0, :watered), (12, :checked(:wet, false))]) == some((16, 16))
  expect next_after(january, [(0, :watered), (12, :checked(:damp, false))]) == some((14, 14))
  expect next_after(january, [(0, :watered), (1, :checked(:wet, false))]) == some((10, 12))
}

test "soil that's left dry is due at once, until it's watered" {
  expect next_after(january, [(0, :watered), (3, :checked(:dry, false))]) == some((3, 3))
  expect next_after(january, [(0, :watered), (3, :checked(:dry, false)), (3, :watered)])
    == some((13, 15))
}
