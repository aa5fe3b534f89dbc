// Which pots need a sitter during a trip, and on which days.
import unicode
import ./diary { Diary, Trip }
import ./estimate { Estimate }
import ./evidence { Check }
import ./forecast { Forecast }
import ./pot { Pot }
import ./schedule
import ./seasons { Day }

// A pot waits from the day that it's due until a visit, or until its owner is back.
pub data DryStretch { from: Day, until: Day } where from < until

pub data Care {
  pot: Pot,
  room_name: Text,
  water_first: Bool = false,
  visits: List<Day> = [],
  dry: List<DryStretch> = [],
  // The pot has no plan, because it had an entry in the future.
  needs_dates_checked: Bool = false,
}

pub fn Care.needs_sitter(self) -> Bool { not @visits.is_empty() or not @dry.is_empty() }

pub fn Care.longest_wait(self) -> Int? {
  claim (result is none) == @dry.is_empty()
  claim every it in @dry { result is some(days) and it.until - it.from <= days }
  claim if result is some(days) {
    any it in @dry { it.until - it.from == days }
  }

  @dry.map(it => it.until - it.from).max()
}

// Each pot's care, in the order of the pots.
pub fn plan_for(all: [Forecast], trip: Trip, today: Day) -> List<Care> {
  claim never panics
  claim terminates

  claim result.size == all.size
  claim every at in 0..all.size {
    care = result[at]
    if forecast.has_future_entry(all[at].pot, today) {
      care.needs_dates_checked and not care.water_first and not care.needs_sitter()
    } else {
      not care.needs_dates_checked and care == care_for(all[at], trip, today)
    }
  }

  all.map(it => if it.need(today) == :check_dates {
    Care { pot: it.pot, room_name: it.room.name, needs_dates_checked: true }
  } else {
    care_for(it, trip, today)
  })
}

pub fn care_for(forecast: Forecast, trip: Trip, today: Day) -> Care {
  claim never panics
  claim terminates

  spec on_leaving = soil_on(trip.leaves, forecast, today)
  spec start = if result.water_first {
    watered_on(trip.leaves, forecast.estimate)
  } else {
    on_leaving
  }

  spec first_chance = max(today, trip.leaves + 1)
  claim are_rounds(result.visits, result.dry, start, first_chance, trip, forecast.estimate)

  // A pot needs a sitter just if it's expected to be dry before the day back.
  claim result.needs_sitter() == (start.due < trip.returns)

  // A pot is watered on leaving just if it wouldn't last, there's still time, and it isn't wet.
  spec would_last = on_leaving.due >= trip.returns
  spec can_water = today <= trip.leaves and not on_leaving.is_wet(trip.leaves, forecast.estimate)
  claim result.water_first == (can_water and not would_last)

  // So no sitter is sent where that watering would have done.
  claim if can_water and schedule.dry_again(trip.leaves, forecast.estimate) >= trip.returns {
    not result.needs_sitter()
  }

  // A pot that's due by the day of leaving needs a sitter if a watering on that day wouldn't last.
  claim if today <= trip.leaves
      and (forecast.next_watering else today) <= trip.leaves
      and schedule.dry_again(trip.leaves, forecast.estimate) < trip.returns {
    result.needs_sitter()
  }

  claim result.pot == forecast.pot and result.room_name == forecast.room.name

  // A pot that will last the trip isn't watered early for it.
  claim if forecast.next_watering is some(day) and day >= trip.returns { not result.water_first }

  // Nor is one that's found wet on the day of leaving.
  claim if forecast.study.evidence.checked is some(check)
      and check.feel == :wet
      and check.day == trip.leaves {
    not result.water_first
  }

  // Nor is one watered twice on that day, unless it has been checked in between.
  claim if forecast.study.evidence.watered == trip.leaves
      and forecast.study.evidence.checked is none {
    not result.water_first
  }

  soil = soil_on(trip.leaves, forecast, today)
  water_first = soil.due < trip.returns
    and today <= trip.leaves
    and not soil.is_wet(trip.leaves, forecast.estimate)
  left = if water_first { watered_on(trip.leaves, forecast.estimate) } else { soil }
  (visits, dry) = rounds_for(left, max(today, trip.leaves + 1), trip, forecast.estimate)
  Care { pot: forecast.pot, room_name: forecast.room.name, water_first, visits, dry }
}

// A pot's visits from a first day on, and the stretches for which it waits.
fn rounds_for(
  start: Soil,
  first: Int,
  trip: Trip,
  estimate: Estimate,
) -> (List<Day>, List<DryStretch>) {
  require first >= 0
  claim are_rounds(result.0, result.1, start, first, trip, estimate)

  var visits = List<Day>(), dry = List<DryStretch>(), soil = copy start, from = first
  while soil.due < trip.returns {
    visit = next_visit(soil, from, trip, estimate)
    until = visit else trip.returns
    if soil.due < until { dry.push(DryStretch { from: soil.due, until }) }
    if visit is none { break }
    visits.push(until)
    (soil, from) = (watered_on(until, estimate), until + 1)
  }

  (visits, dry)
}

fn next_visit(soil: Soil, from: Int, trip: Trip, estimate: Estimate) -> Day? {
  require from >= 0 and soil.due < trip.returns
  claim is_next_visit(result else trip.returns, soil, from, trip, estimate)
  claim if result is some(day) { from <= day < trip.returns }

  for day in reverse from..=soil.due {
    if trip.has_sitter_on(day) and not soil.is_wet(day, estimate) { return day }
  }

  for day in max(from, soil.due + 1)..trip.returns {
    if trip.has_sitter_on(day) { return day }
  }

  none
}

// It's the last day that will do up to the due day, or else the first after that, or else the day
// back.
spec fn is_next_visit(visit: Int, soil: Soil, from: Int, trip: Trip, estimate: Estimate) -> Bool {
  (visit == trip.returns or from <= visit < trip.returns and will_do(visit, soil, trip, estimate))
    and if visit <= soil.due {
      every later in visit + 1..=soil.due { not will_do(later, soil, trip, estimate) }
    } else {
      every earlier in from..visit { not will_do(earlier, soil, trip, estimate) }
    }
}

spec fn will_do(day: Int, soil: Soil, trip: Trip, estimate: Estimate) -> Bool {
  trip.has_sitter_on(day) and not soil.is_wet(day, estimate)
}

// Each time that the pot would fall due before the day back, it has its next visit or else waits,
// and it has no other visits. The dry stretches are just its waits past a due day.
pub spec fn are_rounds(
  visits: [Day],
  dry: [DryStretch],
  start: Soil,
  first: Int,
  trip: Trip,
  estimate: Estimate,
) -> Bool {
  (every at in 0..=visits.size {
    soil = soil_after(visits[..at], start, estimate)
    from = if at == 0 { first } else { visits[at - 1] + 1 }
    until = visits.get(at) else trip.returns
    (at == visits.size or soil.due < trip.returns and until < trip.returns)
      and (soil.due >= trip.returns or is_next_visit(until, soil, from, trip, estimate))
      and (soil.due >= until or dry.any(it => it.from == soil.due and it.until == until))
  })
    and every it in dry {
      any at in 0..=visits.size {
        it.from == soil_after(visits[..at], start, estimate).due
          and it.until == (visits.get(at) else trip.returns)
      }
    }
}

pub spec fn soil_after(visits: [Day], start: Soil, estimate: Estimate) -> Soil {
  if visits.last() is some(day) { watered_on(day, estimate) } else { start }
}

// A pot's latest watering, any check since that, and the day that it's next due for water.
pub data Soil { watered: Day?, checked: Check?, due: Int } where due >= 0

pub fn watered_on(day: Day, estimate: Estimate) -> Soil {
  Soil { watered: day, checked: none, due: schedule.dry_again(day, estimate) }
}

// Only this many days before a trip are played out, so that a mistyped year can't stall the page.
const days_foreseen = 366

// How the soil is expected to stand on a day, if it's watered whenever it's due before then.
pub fn soil_on(day: Day, forecast: Forecast, today: Day) -> Soil {
  spec known = forecast.study.evidence
  spec first_due = forecast.next_watering else today
  claim if max(first_due, today) >= day {
    result.watered == known.watered and result.checked == known.checked and result.due == first_due
  } else {
    result.checked is none
      and result.watered is some(last)
      and max(first_due, today) <= last < day <= result.due
      and result.due == schedule.dry_again(last, forecast.estimate)
  }

  (watered, checked) = (forecast.study.evidence.watered, forecast.study.evidence.checked)
  var soil = Soil { watered, checked, due: forecast.next_watering else today }
  while max(soil.due, today) < day {
    soil = watered_on(max(max(soil.due, today), day - days_foreseen), forecast.estimate)
  }

  soil
}

// Watering wet soil for the sake of a trip is how ferns are drowned.
fn Soil.is_wet(self, day: Day, estimate: Estimate) -> Bool {
  spec likely = estimate.on_day(day).likely
  claim if @due <= day or @checked?.feel is some(:damp | :dry) { not result }

  // Soil counts as wet for no more than half of its drying time after a watering, or a third of it
  // after a check.
  claim if result {
    (@watered is some(since) and (day - since) * 2 < likely)
      or (@checked is some(felt) and (day - felt.day) * 3 < likely)
  }

  // In autumn a drying time can grow faster than the days pass, but dry soil doesn't turn wet.
  if @due <= day { return false }

  drying = estimate.on_day(day).likely
  if @checked is some(check) {
    if check.feel != :wet { return false }
    if day < check.day + schedule.days_left(:wet, drying) { return true }
  }

  @watered is some(watered) and (day - watered) * 2 < drying
}

// The pot fell due before the return, and nothing has been recorded since the day of leaving. If it
// was watered meanwhile, a check would be timed from the wrong day.
pub fn may_lack_a_watering(forecast: Forecast, trip: Trip, today: Day) -> Bool {
  today >= trip.returns
    and forecast.study.evidence.latest_day() is some(latest)
    and latest <= trip.leaves
    and forecast.next_watering is some(due)
    and due < trip.returns
}

// If the pot has a reminder after any trip, this is the earliest such trip's day of leaving.
pub fn away_since(forecast: Forecast, home: Diary, today: Day) -> Day? {
  claim every it in home.trips() {
    if may_lack_a_watering(forecast, it, today) { result is some(left) and left <= it.leaves }
  }

  claim if result is some(left) {
    any it in home.trips() {
      it.leaves == left and may_lack_a_watering(forecast, it, today)
    }
  }

  home.trips().filter(it => may_lack_a_watering(forecast, it, today)).map(it => it.leaves).min()
}

// How the sitter's note names a pot.
pub fn Care.label(self) -> Text { "{@pot.name} ({@room_name})" }

pub data Visit { key day: Int, pots: List<Text> }

// The days on which the sitter has to come, each with its pots and where they stand.
pub fn visits_for(plan: [Care], trip: Trip) -> List<Visit> {
  claim never panics
  claim terminates

  // Every visit that the plan has during the trip is in the note.
  claim every care in plan {
    every day in care.visits {
      if trip.leaves <= day < trip.returns { is_in_note(result, day, care.label()) }
    }
  }

  // A day names just the pots that the plan has for it, once each, and no day is without one.
  claim every visit in result {
    not visit.pots.is_empty()
      and visit.pots == plan.filter(care => care.visits.has(visit.day)).map(care => care.label())
  }

  // The days are in order, and none comes twice.
  claim every at in 1..result.size { result[at - 1].day < result[at].day }

  var visits = List<Visit>()
  for day in trip.leaves..trip.returns {
    pots = plan.filter_map(care => if care.visits.has(day) { some(care.label()) } else { none })
    if not pots.is_empty() { visits.push(Visit { day, pots }) }
  }

  visits
}

pub spec fn is_in_note(note: [Visit], day: Int, label: Str) -> Bool {
  any visit in note { visit.day == day and visit.pots.has(label) }
}

// A name as the note first spells it, and every pot that it fits.
pub data SharedName { key label: Text, pots: List<Pot> }

// A sitter can't tell pots apart by capitals, or by a double space, which the page shows as one.
fn as_read(label: Str) -> Text { unicode.name_key(label.words().list().join(" ")) }

// The names in the note that fit several pots, including pots that need no sitter.
pub fn shared_names(note: [Visit], plan: [Care]) -> List<SharedName> {
  // No name in the note fits two pots without a warning.
  claim every visit in note {
    every label in visit.pots { is_clear_or_warned(label, plan, result) }
  }

  // A warning has just the pots that its name fits, and there are several.
  claim every warning in result {
    warning.pots.size > 1 and warning.pots == pots_called(warning.label, plan)
  }

  // No name has two warnings.
  claim every at in 0..result.size {
    every earlier in 0..at { as_read(result[earlier].label) != as_read(result[at].label) }
  }

  named = plan.map(care => (as_read(care.label()), care.pot))
  labels = Set.of(note.flat_map(visit => visit.pots))
  var warnings = List<SharedName>()
  for label in labels {
    invariant every done in labels { _rest.has(done) or is_clear_or_warned(done, plan, warnings) }
    invariant every it in warnings { it.pots.size > 1 and it.pots == pots_called(it.label, plan) }

    name = as_read(label)
    pots = named.filter(it => it.0 == name).map(it => it.1)
    proof names_find_their_pots(label, plan, named)
    if pots.size > 1 and not warnings.any(it => as_read(it.label) == name) {
      warnings.push(SharedName { label, pots })
    }
  }

  warnings
}

spec fn pots_called(label: Str, plan: [Care]) -> [Pot] {
  plan.filter(care => as_read(care.label()) == as_read(label)).map(care => care.pot)
}

spec fn is_clear_or_warned(label: Str, plan: [Care], warnings: [SharedName]) -> Bool {
  pots_called(label, plan).size < 2 or any it in warnings { as_read(it.label) == as_read(label) }
}

proof fn names_find_their_pots(label: Str, plan: [Care], named: [(Text, Pot)]) {
  require named.size == plan.size
  require every at in 0..plan.size {
    named[at].0 == as_read(plan[at].label()) and named[at].1 == plan[at].pot
  }

  claim named.filter(it => it.0 == as_read(label)).map(it => it.1) == pots_called(label, plan)

  if plan.size > 0 {
    names_find_their_pots(label, plan[..plan.size - 1], named[..plan.size - 1])
  }
}
