// Which pots need a sitter during a trip, and on which days.
import unicode
import ./care { Care }
import ./diary { Trip }
import ./evidence { Check, Evidence }
import ./forecast { Forecast }
import ./pot { Pot }
import ./rounds {
  Soil, are_harmless, are_on_due_days, are_rounds, comes_every_day, is_never_dry_unsaid, rounds_for,
  watered_on,
}
import ./schedule
import ./seasons { Day }

// Each pot's care, in the order of the pots.
pub fn plan_for(all: [Forecast], trip: Trip, today: Day) -> List<Care> {
  claim never panics
  claim terminates

  claim result.size == all.size
  claim every at in 0..all.size {
    if forecast.has_future_entry(all[at].pot, today) {
      result[at] == Care { pot_id: all[at].pot.id, needs_dates_checked: true }
    } else {
      result[at] == care_for(all[at], trip, today)
    }
  }

  all.map(it => if it.need(today) == :check_dates {
    Care { pot_id: it.pot.id, needs_dates_checked: true }
  } else {
    care_for(it, trip, today)
  })
}

pub fn care_for(forecast: Forecast, trip: Trip, today: Day) -> Care {
  claim never panics
  claim terminates

  spec on_leaving = soil_on(trip.leaves, forecast, today)
  spec start = if result.water_first {
    watered_on(trip.leaves, forecast.estimate)
  } else {
    on_leaving
  }

  spec first_chance = max(today, trip.leaves + 1)
  claim are_rounds(result.visits, result.dry, start, first_chance, trip, forecast.estimate)
  claim are_harmless(result.visits, start, first_chance, trip, forecast.estimate)
  claim is_never_dry_unsaid(result.visits, result.dry, start.due, trip.returns, forecast.estimate)
  claim if comes_every_day(trip) {
    are_on_due_days(result.visits, max(start.due, first_chance), trip.returns, forecast.estimate)
  }

  // A pot needs a sitter just if it's expected to be dry before the day back.
  claim result.needs_sitter() == (start.due < trip.returns)

  // A pot is watered on leaving just if it wouldn't last, there's still time, and it isn't wet.
  spec would_last = on_leaving.due >= trip.returns
  spec can_water = today <= trip.leaves and not on_leaving.is_wet(trip.leaves, forecast.estimate)
  claim result.water_first == (can_water and not would_last)

  // So no sitter is sent where that watering would have done.
  claim if can_water and schedule.dry_again(trip.leaves, forecast.estimate) >= trip.returns {
    not result.needs_sitter()
  }

  // A pot that's due by the day of leaving needs a sitter if a watering on that day wouldn't last.
  claim if today <= trip.leaves
      and (forecast.next_watering else today) <= trip.leaves
      and schedule.dry_again(trip.leaves, forecast.estimate) < trip.returns {
    result.needs_sitter()
  }

  claim result.pot_id == forecast.pot.id and not result.needs_dates_checked

  // A pot that will last the trip isn't watered early for it.
  claim if forecast.next_watering is some(day) and day >= trip.returns { not result.water_first }

  // Nor is one that's found wet on the day of leaving.
  claim if forecast.study.evidence.checked is some(check)
      and check.feel == :wet
      and check.day == trip.leaves {
    not result.water_first
  }

  // Nor is one watered twice on that day, unless it has since been found dry. A check on a
  // later day is in the future, so that pot gets no plan.
  claim if forecast.study.evidence.watered == trip.leaves
      and forecast.study.evidence.latest_day() == trip.leaves
      and forecast.study.evidence.checked?.feel != :dry {
    not result.water_first
  }

  soil = soil_on(trip.leaves, forecast, today)
  water_first = soil.due < trip.returns
    and today <= trip.leaves
    and not soil.is_wet(trip.leaves, forecast.estimate)
  left = if water_first { watered_on(trip.leaves, forecast.estimate) } else { soil }
  (visits, dry) = rounds_for(left, max(today, trip.leaves + 1), trip, forecast.estimate)
  Care { pot_id: forecast.pot.id, water_first, visits, dry }
}

// Plans a trip that has begun, keeping an earlier plan's waterings that count as made by today.
pub fn plan_again(earlier: [Care], all: [Forecast], trip: Trip, today: Day) -> List<Care> {
  claim never panics
  claim terminates

  claim result.size == all.size
  claim every at in 0..all.size {
    made = made_before(today, all[at].pot, earlier)
    if forecast.has_future_entry(all[at].pot, today) {
      result[at] == Care { ..made, needs_dates_checked: true }
    } else {
      result[at] == care_after(made, all[at], trip, today)
    }
  }

  // The plan never counts on a past visit that the diary says left the pot alone.
  claim every at in 0..all.size {
    every day in result[at].visits { day >= today or not all[at].pot.was_left_on(day) }
  }

  all.map(it => {
    made = made_before(today, it.pot, earlier)
    if it.need(today) == :check_dates {
      Care { ..made, needs_dates_checked: true }
    } else {
      care_after(made, it, trip, today)
    }
  })
}

fn made_before(today: Day, pot: Pot, plan: [Care]) -> Care {
  claim result.pot_id == pot.id
  claim if plan.first_where(it => it.pot_id == pot.id) is some(was) {
    result.water_first == was.water_first
      and result.visits
        == was.visits.filter(day => not pot.was_left_on(day)).filter(day => day < today)
  } else {
    not result.has_waterings()
  }

  found = plan.first_where(it => it.pot_id == pot.id) else return Care { pot_id: pot.id }
  Care { ..found, visits: found.visits.filter(day => not pot.was_left_on(day)) }.before(today)
}

// The waterings that are taken as made, and then the visits from today on.
fn care_after(made: Care, forecast: Forecast, trip: Trip, today: Day) -> Care {
  claim result.pot_id == made.pot_id and result.water_first == made.water_first
  claim made.visits.is_prefix_of(result.visits) and made.dry.is_prefix_of(result.dry)

  spec new_visits = result.visits[made.visits.size..]
  spec new_dry = result.dry[made.dry.size..]
  spec start = soil_given(made.last_watering(trip.leaves), forecast, today)
  claim are_rounds(new_visits, new_dry, start, today, trip, forecast.estimate)
  claim are_harmless(new_visits, start, today, trip, forecast.estimate)
  claim is_never_dry_unsaid(new_visits, new_dry, start.due, trip.returns, forecast.estimate)
  claim if comes_every_day(trip) {
    are_on_due_days(new_visits, max(start.due, today), trip.returns, forecast.estimate)
  }

  soil = soil_given(made.last_watering(trip.leaves), forecast, today)
  (visits, dry) = rounds_for(soil, today, trip, forecast.estimate)
  Care { ..made, visits: made.visits + visits, dry: made.dry + dry, needs_dates_checked: false }
}

// How the soil stands, given a watering that may not be in the diary. Entries of later days still
// count.
fn soil_given(watering: Day?, forecast: Forecast, today: Day) -> Soil {
  // The watering is taken as made, unless there's been a later one or the pot has new soil.
  claim if watering is some(day) and not forecast.pot.entries.any(it => it.day > day) {
    result.watered is some(last) and last >= day
  }

  known = soil_on(today, forecast, today)
  day = watering else return known
  is_in_new_soil = forecast.pot.entries.any(it => it.day > day and it.event is :repotted(_, _))
  if is_in_new_soil or (known.watered is some(recorded) and recorded >= day) { return known }

  checked: Check? = if known.checked is some(check) and check.day > day { check } else { none }
  due = schedule.next_day(:water, Evidence { watered: day, checked }, forecast.estimate)
    else panic("a watered pot has a next watering")
  Soil { watered: day, checked, due }
}

// Only this many days before a trip are played out, so that a mistyped year can't stall the page.
const days_foreseen = 366

// How the soil is expected to stand on a day, if it's watered whenever it's due before then.
pub fn soil_on(day: Day, forecast: Forecast, today: Day) -> Soil {
  spec known = forecast.study.evidence
  spec first_due = forecast.next_watering else today
  claim if max(first_due, today) >= day {
    result.watered == known.watered and result.checked == known.checked and result.due == first_due
  } else {
    result.checked is none
      and result.watered is some(last)
      and max(first_due, today) <= last < day <= result.due
      and result.due == schedule.dry_again(last, forecast.estimate)
  }

  (watered, checked) = (forecast.study.evidence.watered, forecast.study.evidence.checked)
  var soil = Soil { watered, checked, due: forecast.next_watering else today }
  while max(soil.due, today) < day {
    soil = watered_on(max(max(soil.due, today), day - days_foreseen), forecast.estimate)
  }

  soil
}

// How the sitter's note names a pot.
fn label_of(forecast: Forecast) -> Text { "{forecast.pot.name} ({forecast.room.name})" }

// A pot's care, with the pot and its name as they are now.
pub data NamedCare { pot: Pot, label: Text, care: Care }

// The plan keeps its own order, and pots that have been removed drop out.
pub fn with_names(plan: [Care], all: [Forecast]) -> List<NamedCare> {
  claim result.map(it => it.care) == plan.filter(care => all.any(it => it.pot.id == care.pot_id))
  claim every named in result {
    named.pot.id == named.care.pot_id
      and any it in all { it.pot == named.pot and named.label == label_of(it) }
  }

  var named = List<NamedCare>()
  for care in plan {
    found = all.first_where(it => it.pot.id == care.pot_id) else continue
    named.push(NamedCare { pot: found.pot, label: label_of(found), care })
  }

  named
}

pub data Visit { key day: Day, pots: List<Text> }

// The days on which the sitter has to come, each with its pots and where they stand.
pub fn visits_for(plan: [NamedCare], trip: Trip) -> List<Visit> {
  claim never panics
  claim terminates

  // Every visit that the plan has during the trip is in the note.
  claim every it in plan {
    every day in it.care.visits {
      if trip.leaves <= day < trip.returns { is_in_note(result, day, it.label) }
    }
  }

  // A day names just the pots that the plan has for it, once each, and no day is without one.
  claim every visit in result {
    not visit.pots.is_empty()
      and visit.pots == plan.filter(it => it.care.visits.has(visit.day)).map(it => it.label)
  }

  // The days are in order, and none comes twice.
  claim every at in 1..result.size { result[at - 1].day < result[at].day }

  var visits = List<Visit>()
  for day in trip.leaves..trip.returns {
    pots = plan.filter_map(it => if it.care.visits.has(day) { some(it.label) } else { none })
    if not pots.is_empty() { visits.push(Visit { day, pots }) }
  }

  visits
}

pub spec fn is_in_note(note: [Visit], day: Int, label: Str) -> Bool {
  any visit in note { visit.day == day and visit.pots.has(label) }
}

// Whether the note can say so. It can't while a pot has no plan, or needs a sitter and gets no
// visit.
pub fn others_need_nothing(plan: [NamedCare]) -> Bool {
  claim result == every it in plan {
    not it.care.needs_dates_checked and (it.care.visits.size > 0 or it.care.dry.size == 0)
  }

  not plan.any(
    it => it.care.needs_dates_checked or (it.care.needs_sitter() and it.care.visits.is_empty())
  )
}

// A name as the note first spells it, and every pot that it fits.
pub data SharedName { key label: Text, pots: List<Pot> }

// A sitter can't tell pots apart by capitals, or by a double space, which the page shows as one.
fn as_read(label: Str) -> Text { unicode.name_key(label.words().list().join(" ")) }

// The names in the note that fit several pots, including pots that need no sitter or have no plan.
pub fn shared_names(note: [Visit], all: [Forecast]) -> List<SharedName> {
  // No name in the note fits two pots without a warning.
  claim every visit in note {
    every label in visit.pots { is_clear_or_warned(label, all, result) }
  }

  // A warning has just the pots that its name fits, and there are several.
  claim every warning in result {
    warning.pots.size > 1 and warning.pots == pots_called(warning.label, all)
  }

  // No name has two warnings.
  claim every at in 0..result.size {
    every earlier in 0..at { as_read(result[earlier].label) != as_read(result[at].label) }
  }

  named = all.map(it => (as_read(label_of(it)), it.pot))
  labels = Set.of(note.flat_map(visit => visit.pots))
  var warnings = List<SharedName>()
  for label in labels {
    invariant every done in labels { _rest.has(done) or is_clear_or_warned(done, all, warnings) }
    invariant every it in warnings { it.pots.size > 1 and it.pots == pots_called(it.label, all) }

    name = as_read(label)
    pots = named.filter(it => it.0 == name).map(it => it.1)
    proof names_find_their_pots(label, all, named)
    if pots.size > 1 and not warnings.any(it => as_read(it.label) == name) {
      warnings.push(SharedName { label, pots })
    }
  }

  warnings
}

spec fn pots_called(label: Str, all: [Forecast]) -> [Pot] {
  all.filter(it => as_read(label_of(it)) == as_read(label)).map(it => it.pot)
}

spec fn is_clear_or_warned(label: Str, all: [Forecast], warnings: [SharedName]) -> Bool {
  pots_called(label, all).size < 2 or any it in warnings { as_read(it.label) == as_read(label) }
}

proof fn names_find_their_pots(label: Str, all: [Forecast], named: [(Text, Pot)]) {
  require named.size == all.size
  require every at in 0..all.size {
    named[at].0 == as_read(label_of(all[at])) and named[at].1 == all[at].pot
  }

  claim named.filter(it => it.0 == as_read(label)).map(it => it.1) == pots_called(label, all)

  if all.size > 0 {
    names_find_their_pots(label, all[..all.size - 1], named[..all.size - 1])
  }
}
