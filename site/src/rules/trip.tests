import ./diary { Diary }
import ./estimate { Estimate }
import ./fixtures { FewDays, Week, add, home_with, january, july, roomy }
import ./guide { Planting }
import ./pot { Event }
import ./weekdays { Weekday }

// The care for a fern that's expected to take 8 days. All days are counted from January 1.
fn fern_care(events: [(Int, Event)], today: Int, leaves: Int, returns: Int) -> (Bool, List<Int>) {
  (home, _) = home_with(:boston_fern, events)
  trip = Trip { leaves: january + leaves, returns: january + returns }
  care = care_for(forecast.forecasts(home)[0], trip, january + today)
  (care.water_first, care.visits.map(day => day - january))
}

test "a pot that's due on the day of return needs nothing" {
  expect fern_care([(0, :watered)], 1, 5, 8) == (false, [])
}

test "watering before leaving saves a sitter, for as long as that lasts" {
  expect fern_care([(0, :watered)], 1, 5, 9) == (true, [])
  expect fern_care([(0, :watered)], 1, 5, 13) == (true, [])
  expect fern_care([(0, :watered)], 1, 5, 14) == (true, [13])
  expect fern_care([(0, :watered)], 1, 5, 30) == (true, [13, 21, 29])
}

test "soil that's still wet is left to the sitter" {
  expect fern_care([(0, :watered)], 1, 3, 10) == (false, [8])
  expect fern_care([(0, :watered)], 1, 4, 10) == (true, [])
  expect fern_care([(0, :checked(:wet, false))], 0, 2, 6) == (false, [3])
}

test "a pot that has never been checked is taken to be dry" {
  expect fern_care([], 0, 0, 10) == (true, [8])
}

test "a trip with a mistyped year has only the year before it played out" {
  // That starts with a watering 366 days before leaving, however long ago the last one was.
  far = 2_800_000
  expect fern_care([(0, :watered)], 1, far, far + 20) == fern_care([], far - 366, far, far + 20)
}

test "once the trip has begun, it's too late to water first" {
  expect fern_care([(0, :watered)], 6, 5, 12) == (false, [8])
  expect fern_care([(0, :watered)], 10, 5, 20) == (false, [10, 18])
  expect fern_care([(0, :watered)], 25, 5, 20) == (false, [])
}

test "an overdue pot is watered on leaving, however much slower the season has become" {
  var home = Diary()
  id = add(edit home, :cactus, [], container: roomy, climate: :shady)

  // It's found wet all winter, and dry within days in summer.
  _ = home.record(id, january - 200, :watered)
  for day in january..january + 12 { _ = home.record(id, day, :checked(:wet, false)) }
  for drying in 0..6 { _ = home.record(id, july + drying * 4, :checked(:dry, true)) }

  (cactus, leaves) = (forecast.forecasts(home)[0], july + 150)
  expect cactus.need(leaves) == :likely_dry
  care = care_for(cactus, Trip { leaves, returns: leaves + 7 }, leaves)
  expect care.water_first and care.visits == []
}

test "watering a pot whenever it's due until the trip never changes its plan" (
  planting: Planting,
  first_entry: Event,
  start: u16,
  age: FewDays,
  notice: FewDays,
  days_away: FewDays,
) {
  var (home, id) =
    home_with(planting.kind, [(0, first_entry)], start: start, container: planting.container)
  planned_on = Int(start) + age
  trip = Trip { leaves: planned_on + notice, returns: planned_on + notice + days_away + 1 }
  planned = care_for(forecast.forecasts(home)[0], trip, planned_on)
  for today in planned_on..trip.leaves {
    due = forecast.forecasts(home)[0].next_watering else today
    if due <= today { _ = home.record(id, today, :watered) }
    care = care_for(forecast.forecasts(home)[0], trip, today + 1)
    expect (care.water_first, care.visits) == (planned.water_first, planned.visits)
  }
}

// The visits and dry stretches, found by walking through the trip a day at a time. The sitter
// waters unless the soil is wet, or another of her days would do by the time that it's due.
fn walk_through(
  start: Soil,
  first: Int,
  trip: Trip,
  estimate: Estimate,
) -> (List<Day>, List<(Int, Int)>) {
  var soil = copy start, visits = List<Day>(), dry = List<(Int, Int)>()
  for day in first..trip.returns {
    if soil.due >= trip.returns or not trip.has_sitter_on(day) { continue }
    var can_wait = soil.is_wet(day, estimate)
    for later in day + 1..=soil.due {
      if trip.has_sitter_on(later) and not soil.is_wet(later, estimate) { can_wait = true }
    }

    if can_wait { continue }
    if soil.due < day { dry.push((soil.due, day)) }
    visits.push(day)
    soil = Soil { watered: day, checked: none, due: schedule.dry_again(day, estimate) }
  }

  if soil.due < trip.returns { dry.push((soil.due, trip.returns)) }
  (visits, dry)
}

test "the visits and dry stretches agree with a walk through the trip" (
  planting: Planting,
  history: (Event, Event),
  start: u16,
  days: (Week, FewDays, FewDays, FewDays),
  sitter_days: List<Weekday>,
) {
  var (home, id) =
    home_with(planting.kind, [(0, history.0)], start: start, container: planting.container)
  latest = home.record(id, Int(start) + days.0, history.1).day
  (today, leaves) = (latest + days.1 / 4, latest + days.2 / 4)
  trip = Trip { leaves, returns: max(today, leaves) + days.3 + 1, sitter_days }
  made = forecast.forecasts(home)[0]
  care = care_for(made, trip, today)
  expect care.water_first
    == care_for(made, Trip { leaves, returns: trip.returns }, today).water_first

  soil = if care.water_first {
    watered_on(leaves, made.estimate)
  } else {
    soil_on(leaves, made, today)
  }

  expect (care.visits, care.dry.map(it => (Int(it.from), Int(it.until))))
    == walk_through(soil, max(today, leaves + 1), trip, made.estimate)
}

test "a damp check on the day of a watering changes no plan, whenever the trip is" (
  planting: Planting,
  start: u16,
  days: (Week, Week, FewDays),
  sitter_days: List<Weekday>,
) {
  var (home, id) =
    home_with(planting.kind, [(0, :watered)], start: start, container: planting.container)
  just_watered = forecast.forecasts(home)
  _ = home.record(id, start, :checked(:damp, false))
  (today, leaves) = (Int(start) + days.0, Int(start) + days.1)
  trip = Trip { leaves, returns: max(today, leaves) + days.2 + 1, sitter_days }
  felt = forecast.forecasts(home)
  expect plan_for(felt, trip, today) == plan_for(just_watered, trip, today)
  expect plan_again([], felt, trip, today) == plan_again([], just_watered, trip, today)
}
