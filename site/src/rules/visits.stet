// When a sitter who only comes on some weekdays should water a pot, and how long it's left dry.
import ./care { DryStretch }
import ./diary { Trip }
import ./estimate { Estimate }
import ./evidence { Check }
import ./schedule
import ./seasons { Day }
import ./weekdays

part proofs/daily_sitter

// A pot's latest watering, any check since that, and the day that it's next due for water.
pub data Soil { watered: Day?, checked: Check?, due: Int } where due >= 0

pub fn watered_on(day: Day, estimate: Estimate) -> Soil {
  Soil { watered: day, checked: none, due: schedule.dry_again(day, estimate) }
}

// Watering wet soil for the sake of a trip is how ferns are drowned.
pub fn Soil.is_wet(self, day: Day, estimate: Estimate) -> Bool {
  spec likely = estimate.on_day(day).likely
  claim if @due <= day or @checked?.feel == :dry { not result }

  // Damp soil isn't wet, unless it was felt on the day of its watering. Then it's as just watered.
  claim if @checked is some(felt) and felt.feel == :damp {
    result == (@watered == felt.day and day < @due and (day - felt.day) * 2 < likely)
  }

  // Soil counts as wet for no more than half of its drying time after a watering, or a third of it
  // after a check.
  claim if result {
    (@watered is some(since) and (day - since) * 2 < likely)
      or (@checked is some(felt) and (day - felt.day) * 3 < likely)
  }

  // In autumn a drying time can grow faster than the days pass, but dry soil doesn't turn wet.
  if @due <= day { return false }

  drying = estimate.on_day(day).likely
  if @checked is some(check) {
    match check.feel {
      :wet => if day < check.day + schedule.days_left(:wet, drying) { return true }
      :damp => if @watered != check.day { return false }
      :dry => return false
    }
  }

  @watered is some(watered) and (day - watered) * 2 < drying
}

// A pot's visits from a first day on, and the stretches for which it waits.
pub fn visits_and_waits(
  start: Soil,
  first: Int,
  trip: Trip,
  estimate: Estimate,
) -> (List<Day>, List<DryStretch>) {
  require first >= 0
  claim are_visits_and_waits(result.0, result.1, start, first, trip, estimate)
  claim are_harmless(result.0, start, first, trip, estimate)
  claim is_never_dry_unsaid(result.0, result.1, start.due, trip.returns, estimate)
  claim (result.0.is_empty() and result.1.is_empty()) == (start.due >= trip.returns)
  claim if comes_every_day(trip) {
    are_on_due_days(result.0, max(start.due, first), trip.returns, estimate)
  }

  var visits = List<Day>(), dry = List<DryStretch>(), soil = copy start, from = first
  while soil.due < trip.returns {
    invariant soil == soil_before(visits.size, visits, start, estimate)
    invariant from == chance_for(visits.size, visits, first) and from >= first

    // Each visit so far is the one that its pot was next due for.
    invariant every at in 0..visits.size {
      visits[at] < trip.returns
        and is_visit_or_wait(at, visits[at], visits, dry, start, first, trip, estimate)
    }

    // The visits and waits so far account for every day until the pot is next due.
    invariant is_never_dry_unsaid(visits, dry, start.due, soil.due, estimate)

    visit = next_visit(soil, from, trip, estimate)
    until = visit else trip.returns
    if soil.due < until { dry.push(DryStretch { from: soil.due, until }) }
    if visit is none { break }
    visits.push(until)
    (soil, from) = (watered_on(until, estimate), until + 1)
  }

  proof a_daily_sitter_comes_on_due_days(visits, dry, start, first, trip, estimate)
  (visits, dry)
}

fn next_visit(soil: Soil, from: Int, trip: Trip, estimate: Estimate) -> Day? {
  require from >= 0 and soil.due < trip.returns
  claim is_next_visit(result else trip.returns, soil, from, trip, estimate)
  claim if result is some(day) { from <= day < trip.returns }

  for day in reverse from..=soil.due {
    if trip.has_sitter_on(day) and not soil.is_wet(day, estimate) { return day }
  }

  for day in max(from, soil.due + 1)..trip.returns {
    if trip.has_sitter_on(day) { return day }
  }

  none
}

// It's the last day that will do up to the due day, or else the first after that, or else the day
// back.
spec fn is_next_visit(visit: Int, soil: Soil, from: Int, trip: Trip, estimate: Estimate) -> Bool {
  (visit == trip.returns or from <= visit < trip.returns and will_do(visit, soil, trip, estimate))
    and if visit <= soil.due {
      every later in visit + 1..=soil.due { not will_do(later, soil, trip, estimate) }
    } else {
      every earlier in from..visit { not will_do(earlier, soil, trip, estimate) }
    }
}

spec fn will_do(day: Int, soil: Soil, trip: Trip, estimate: Estimate) -> Bool {
  trip.has_sitter_on(day) and not soil.is_wet(day, estimate)
}

// Each time that the pot would fall due before the day back, it has its next visit or else waits,
// and it has no other visits. The dry stretches are just its waits past a due day.
pub spec fn are_visits_and_waits(
  visits: [Day],
  dry: [DryStretch],
  start: Soil,
  first: Int,
  trip: Trip,
  estimate: Estimate,
) -> Bool {
  (every at in 0..visits.size {
    visits[at] < trip.returns
      and is_visit_or_wait(at, visits[at], visits, dry, start, first, trip, estimate)
  })
    and (soil_before(visits.size, visits, start, estimate).due >= trip.returns
      or is_visit_or_wait(visits.size, trip.returns, visits, dry, start, first, trip, estimate))
    and every it in dry {
      any at in 0..=visits.size {
        it.from == soil_before(at, visits, start, estimate).due
          and it.until == (visits.get(at) else trip.returns)
      }
    }
}

// After this many visits the pot would fall due, and it's next watered on `until`.
spec fn is_visit_or_wait(
  at: Int,
  until: Day,
  visits: [Day],
  dry: [DryStretch],
  start: Soil,
  first: Int,
  trip: Trip,
  estimate: Estimate,
) -> Bool {
  soil = soil_before(at, visits, start, estimate)
  soil.due < trip.returns
    and is_next_visit(until, soil, chance_for(at, visits, first), trip, estimate)
    and (soil.due >= until or any it in dry { it.from == soil.due and it.until == until })
}

// How the soil stands before the visit at this position.
spec fn soil_before(at: Int, visits: [Day], start: Soil, estimate: Estimate) -> Soil {
  if 0 < at <= visits.size { watered_on(visits[at - 1], estimate) } else { start }
}

// The earliest day that the visit at this position could have.
spec fn chance_for(at: Int, visits: [Day], first: Int) -> Int {
  if 0 < at <= visits.size { visits[at - 1] + 1 } else { first }
}

// On each of these days, the pot is in a dry stretch or has had a visit within its drying time.
pub spec fn is_never_dry_unsaid(
  visits: [Day],
  dry: [DryStretch],
  from: Int,
  until: Int,
  estimate: Estimate,
) -> Bool {
  every day in from..until {
    (any it in dry { it.from <= day < it.until })
      or any visit in visits { 0 <= day - visit < estimate.on_day(day).likely }
  }
}

// Each visit is on a ticked weekday while the owner is away, and finds soil that isn't still wet.
pub spec fn are_harmless(
  visits: [Day],
  start: Soil,
  first: Int,
  trip: Trip,
  estimate: Estimate,
) -> Bool {
  every at in 0..visits.size {
    first <= visits[at] < trip.returns
      and trip.sitter_days.has(weekdays.weekday_of(visits[at]))
      and not soil_before(at, visits, start, estimate).is_wet(visits[at], estimate)
  }
}

pub spec fn comes_every_day(trip: Trip) -> Bool {
  every day: weekdays.Weekday { trip.sitter_days.has(day) }
}

// The sitter comes on the first day that's left on which the pot is expected to be dry, and then
// each time that it's dry again. The last visit lasts until the owner is back.
pub spec fn are_on_due_days(
  visits: [Day],
  first_dry: Int,
  day_back: Day,
  estimate: Estimate,
) -> Bool {
  visits.is_empty() == (first_dry >= day_back)
    and (if visits.first() is some(first) { first == first_dry })
    and (every at in 1..visits.size { visits[at] == schedule.dry_again(visits[at - 1], estimate) })
    and if visits.last() is some(last) { schedule.dry_again(last, estimate) >= day_back }
}
