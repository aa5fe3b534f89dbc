import ./fixtures { home_with, january }

// A proof would pass if no diary could meet its conditions, so this shows one that does.
test "an ordinary run of checks is timed, and narrows the range from both ends" {
  var (home, id) = home_with(:boston_fern, [(0, :watered)])
  expect forecasts(home)[0].estimate.winter == Hours { least: 115, most: 268 }

  // Damp after 6 days means at least 168 hours, and dry after 7 means at most that.
  _ = home.record(id, january + 6, :checked(:damp, false))
  expect forecasts(home)[0].estimate.winter == Hours { least: 150, most: 268 }
  before = copy home
  dry = home.record(id, january + 7, :checked(:dry, true))
  expect forecasts(home)[0].estimate.winter == Hours { least: 144, most: 201 }
  claim diary.gains_entry(before, home, 0, dry) and is_timed(before.pots[0].entries, 0, dry)
  claim hours_seen(forecasts(before)[0], dry, january) == 168
}
