import ./diary { Diary }
import ./fixtures { january, july, plain, roomy }
import ./guide { Planting }
import ./pot { Event }

// The care for a fern that's expected to take 8 days. All days are counted from January 1.
fn fern_care(events: [(Int, Event)], today: Int, leaves: Int, returns: Int) -> (Bool, List<Int>) {
  var home = Diary()
  id = home.add_pot("Fern", home.add_room("Hall", :ordinary), Planting {
    kind: :boston_fern,
    container: plain,
  })

  for (days, event) in events { _ = home.record(id, january + days, event) }
  trip = Trip { leaves: january + leaves, returns: january + returns }
  care = care_for(forecast.forecasts(home)[0], trip, january + today)
  (care.water_first, care.visits.map(day => day - january))
}

test "a pot that's due on the day of return needs nothing" {
  expect fern_care([(0, :watered)], 1, 5, 8) == (false, [])
}

test "watering before leaving saves a sitter, for as long as that lasts" {
  expect fern_care([(0, :watered)], 1, 5, 9) == (true, [])
  expect fern_care([(0, :watered)], 1, 5, 13) == (true, [])
  expect fern_care([(0, :watered)], 1, 5, 14) == (true, [13])
  expect fern_care([(0, :watered)], 1, 5, 30) == (true, [13, 21, 29])
}

test "soil that's still wet is left to the sitter" {
  expect fern_care([(0, :watered)], 1, 3, 10) == (false, [8])
  expect fern_care([(0, :watered)], 1, 4, 10) == (true, [])
  expect fern_care([(0, :checked(:wet, false))], 0, 2, 6) == (false, [3])
}

test "a pot that has never been checked is taken to be dry" {
  expect fern_care([], 0, 0, 10) == (true, [8])
}

test "a trip with a mistyped year has only the year before it played out" {
  // That starts with a watering 366 days before leaving, however long ago the last one was.
  far = 2_800_000
  expect fern_care([(0, :watered)], 1, far, far + 20) == fern_care([], far - 366, far, far + 20)
}

test "once the trip has begun, it's too late to water first" {
  expect fern_care([(0, :watered)], 6, 5, 12) == (false, [8])
  expect fern_care([(0, :watered)], 10, 5, 20) == (false, [10, 18])
  expect fern_care([(0, :watered)], 25, 5, 20) == (false, [])
}

test "an overdue pot is watered on leaving, however much slower the season has become" {
  var home = Diary()
  id = home.add_pot("Spike", home.add_room("Porch", :shady), Planting {
    kind: :cactus,
    container: roomy,
  })

  // It's found wet all winter, and dry within days in summer.
  _ = home.record(id, january - 200, :watered)
  for day in january..january + 12 { _ = home.record(id, day, :checked(:wet, false)) }
  for round in 0..6 { _ = home.record(id, july + round * 4, :checked(:dry, true)) }

  (cactus, leaves) = (forecast.forecasts(home)[0], july + 150)
  expect cactus.need(leaves) == :likely_dry
  care = care_for(cactus, Trip { leaves, returns: leaves + 7 }, leaves)
  expect care.water_first and care.visits == []
}

type FewDays = Int where 0 <= it <= 40

test "watering a pot whenever it's due until the trip never changes its plan" (
  planting: Planting,
  first_entry: Event,
  start: u16,
  age: FewDays,
  notice: FewDays,
  days_away: FewDays,
) {
  var home = Diary()
  id = home.add_pot("Pot", home.add_room("Hall", :ordinary), planting)
  _ = home.record(id, start, first_entry)
  planned_on = Int(start) + age
  trip = Trip { leaves: planned_on + notice, returns: planned_on + notice + days_away + 1 }
  planned = care_for(forecast.forecasts(home)[0], trip, planned_on)
  for today in planned_on..trip.leaves {
    due = forecast.forecasts(home)[0].next_watering else today
    if due <= today { _ = home.record(id, today, :watered) }
    care = care_for(forecast.forecasts(home)[0], trip, today + 1)
    expect (care.water_first, care.visits) == (planned.water_first, planned.visits)
  }
}
