import ./fixtures { entry_on, january, july, plain, pot_with, roomy }
import ./guide { Kind }
import ./pot { Event }

// A pot that's found damp the day before it's found dry and watered, so many times over.
fn timed(kind: Kind, start: Int, days: Int, times: Int, id: Int = 1) -> Pot {
  var events: List<(Int, Event)> = [(0, :watered)]
  for drying in 1..=times {
    events.push((drying * days - 1, :checked(:damp, false)))
    events.push((drying * days, :checked(:dry, true)))
  }

  pot_with(kind, start, events, id: id)
}

// The estimate for the first of the pots.
fn days_in(season: Season, pots: [Pot], climate: Climate = :ordinary) -> Days {
  shelf = pots.map(it => study_of(it, :north))
  estimate_for(shelf[0], climate, shelf, :north).in_season(season)
}

const new_fern = pot_with(:boston_fern, 0, [])

test "a new pot starts at 60% to 140% of the guide's time" {
  expect days_in(:summer, [new_fern]) == Days { least: 2, likely: 4, most: 6 }
  expect days_in(:winter, [new_fern]) == Days { least: 5, likely: 8, most: 11 }
  expect days_in(:winter, [new_fern], climate: :humid) == Days { least: 6, likely: 10, most: 14 }
}

test "checks find the true time, whether the guide is too long or too short" {
  for truth in [2, 4, 7, 10, 12] {
    found = days_in(:summer, [timed(:monstera, july - 20, truth, 5)])
    expect found.least <= truth <= found.most and found.most - found.least <= 3
    expect found.likely == truth
  }
}

test "summer and winter are learned apart" {
  var monstera = timed(:monstera, january - 20, 9, 5)
  for entry in timed(:monstera, july - 20, 8, 5).entries { monstera.record(entry) }
  expect days_in(:winter, [monstera]).likely == 9 and days_in(:summer, [monstera]).likely == 8
}

test "a new pot borrows from its family, and from no other" {
  slow_fern = timed(:maidenhair_fern, january - 20, 12, 4, id: 2)
  slow_mint = timed(:mint, january - 20, 12, 4, id: 2)
  expect days_in(:winter, [new_fern, slow_fern]).likely > 12
  expect days_in(:winter, [new_fern, slow_mint]).likely == 8
}

test "a pot that was slow all winter is expected to be slow in summer" {
  expect days_in(:summer, [timed(:boston_fern, january - 20, 16, 3)]).likely > 5
}

test "borrowing ends at three dryings" {
  quick = timed(:boston_fern, january, 3, 6, id: 2)
  for times in 1..=3 {
    fern = pot_with(
      :boston_fern,
      january - 20,
      List.filled_by(times + 1, i => (i * 15, Event.checked(:dry, true))),
    )
    expect (days_in(:winter, [fern, quick]) == days_in(:winter, [fern])) == (times == 3)
  }
}

test "a repotted plant is estimated like a new one in its container" {
  var fern = timed(:boston_fern, january, 3, 6)
  fern.record(entry_on(january + 20, :repotted(plain, roomy)))
  expect days_in(:winter, [fern]) == Days { least: 6, likely: 11, most: 15 }
}

// This is the exception that timed_checks.stet allows, and README.md gives under “How it learns”.
test "a third drying ends the borrowing, even where that lengthens the range" {
  quick = timed(:boston_fern, january, 2, 6, id: 2)
  var fern = pot_with(:boston_fern, january - 20, [
    (0, :watered), (12, :checked(:dry, true)), (24, :checked(:dry, true)),
  ])

  // Those two came too late to narrow anything. One part of 25% to one of the guide makes 62.5%.
  expect days_in(:winter, [fern, quick]) == Days { least: 3, likely: 5, most: 7 }

  // Dry after 5 of the guide's 8 days takes 60%–140% to 57%–88%.
  fern.record(entry_on(january + 9, :checked(:dry, true)))
  expect days_in(:winter, [fern, quick]) == Days { least: 4, likely: 6, most: 7 }
}
