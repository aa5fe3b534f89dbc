// A trip's plan: which pots to water on leaving, and which need a sitter on which days.
import ./care { Care }
import ./diary { Trip }
import ./evidence { Check, Evidence }
import ./forecast { Forecast }
import ./pot { Pot }
import ./visits {
  Soil, are_harmless, are_on_due_days, are_visits_and_waits, comes_every_day, is_never_dry_unsaid,
  visits_and_waits, watered_on,
}
import ./schedule
import ./seasons { Day }

// Each pot's care, in the order of the pots.
pub fn plan_for(all: [Forecast], trip: Trip, today: Day) -> List<Care> {
  claim never panics
  claim terminates

  claim result.size == all.size
  claim every at in 0..all.size {
    if forecast.has_future_entry(all[at].pot, today) {
      result[at] == Care { pot_id: all[at].pot.id, needs_dates_checked: true }
    } else {
      result[at] == care_for(all[at], trip, today)
    }
  }

  all.map(it => if it.pot.has_entry_after(today) {
    Care { pot_id: it.pot.id, needs_dates_checked: true }
  } else {
    care_for(it, trip, today)
  })
}

pub fn care_for(forecast: Forecast, trip: Trip, today: Day) -> Care {
  claim never panics
  claim terminates

  spec on_leaving = soil_on(trip.leaves, forecast, today)
  spec start = if result.water_first {
    watered_on(trip.leaves, forecast.estimate)
  } else {
    on_leaving
  }

  spec first_chance = max(today, trip.leaves + 1)
  claim are_visits_and_waits(
    result.visits, result.dry, start, first_chance, trip, forecast.estimate,
  )
  claim are_harmless(result.visits, start, first_chance, trip, forecast.estimate)
  claim is_never_dry_unsaid(result.visits, result.dry, start.due, trip.returns, forecast.estimate)
  claim if comes_every_day(trip) {
    are_on_due_days(result.visits, max(start.due, first_chance), trip.returns, forecast.estimate)
  }

  // A pot needs a sitter just if it's expected to be dry before the day back.
  claim result.needs_sitter() == (start.due < trip.returns)

  // A pot is watered on leaving just if it wouldn't last, there's still time, and it isn't wet.
  spec would_last = on_leaving.due >= trip.returns
  spec can_water = today <= trip.leaves and not on_leaving.is_wet(trip.leaves, forecast.estimate)
  claim result.water_first == (can_water and not would_last)

  // So no sitter is sent where that watering would have done.
  claim if can_water and schedule.dry_again(trip.leaves, forecast.estimate) >= trip.returns {
    not result.needs_sitter()
  }

  // A pot that's due by the day of leaving needs a sitter if a watering on that day wouldn't last.
  claim if today <= trip.leaves
      and (forecast.next_watering else today) <= trip.leaves
      and schedule.dry_again(trip.leaves, forecast.estimate) < trip.returns {
    result.needs_sitter()
  }

  claim result.pot_id == forecast.pot.id and not result.needs_dates_checked

  // A pot that will last the trip isn't watered early for it.
  claim if forecast.next_watering is some(day) and day >= trip.returns { not result.water_first }

  // Nor is one that's found wet on the day of leaving.
  claim if forecast.study.evidence.checked is some(check)
      and check.feel == :wet
      and check.day == trip.leaves {
    not result.water_first
  }

  // Nor is one watered twice on that day, unless it has since been found dry. A check on a
  // later day is in the future, so that pot gets no plan.
  claim if forecast.study.evidence.watered == trip.leaves
      and forecast.study.evidence.latest_day() == trip.leaves
      and forecast.study.evidence.checked?.feel != :dry {
    not result.water_first
  }

  soil = soil_on(trip.leaves, forecast, today)
  water_first = soil.due < trip.returns
    and today <= trip.leaves
    and not soil.is_wet(trip.leaves, forecast.estimate)
  left = if water_first { watered_on(trip.leaves, forecast.estimate) } else { soil }
  (visits, dry) = visits_and_waits(left, max(today, trip.leaves + 1), trip, forecast.estimate)
  Care { pot_id: forecast.pot.id, water_first, visits, dry }
}

// Plans a trip that has begun, keeping an earlier plan's waterings that count as made by today.
pub fn plan_again(earlier: [Care], all: [Forecast], trip: Trip, today: Day) -> List<Care> {
  claim never panics
  claim terminates

  claim result.size == all.size
  claim every at in 0..all.size {
    made = made_before(today, all[at].pot, earlier)
    if forecast.has_future_entry(all[at].pot, today) {
      result[at] == Care { ..made, needs_dates_checked: true }
    } else {
      result[at] == care_after(made, all[at], trip, today)
    }
  }

  // The plan never counts on a past visit that the diary says left the pot alone.
  claim every at in 0..all.size {
    every day in result[at].visits { day >= today or not all[at].pot.was_left_on(day) }
  }

  all.map(it => {
    made = made_before(today, it.pot, earlier)
    if it.pot.has_entry_after(today) {
      Care { ..made, needs_dates_checked: true }
    } else {
      care_after(made, it, trip, today)
    }
  })
}

fn made_before(today: Day, pot: Pot, plan: [Care]) -> Care {
  claim result.pot_id == pot.id
  claim if plan.first_where(it => it.pot_id == pot.id) is some(was) {
    result.water_first == was.water_first
      and result.visits
        == was.visits.filter(day => not pot.was_left_on(day)).filter(day => day < today)
  } else {
    not result.has_waterings()
  }

  found = plan.first_where(it => it.pot_id == pot.id) else return Care { pot_id: pot.id }
  Care { ..found, visits: found.visits.filter(day => not pot.was_left_on(day)) }.before(today)
}

// The waterings that are taken as made, and then the visits from today on.
fn care_after(made: Care, forecast: Forecast, trip: Trip, today: Day) -> Care {
  claim result.pot_id == made.pot_id and result.water_first == made.water_first
  claim made.visits.is_prefix_of(result.visits) and made.dry.is_prefix_of(result.dry)

  spec new_visits = result.visits[made.visits.size..]
  spec new_dry = result.dry[made.dry.size..]
  spec start = soil_given(made.last_watering(trip.leaves), forecast, today)
  claim are_visits_and_waits(new_visits, new_dry, start, today, trip, forecast.estimate)
  claim are_harmless(new_visits, start, today, trip, forecast.estimate)
  claim is_never_dry_unsaid(new_visits, new_dry, start.due, trip.returns, forecast.estimate)
  claim if comes_every_day(trip) {
    are_on_due_days(new_visits, max(start.due, today), trip.returns, forecast.estimate)
  }

  soil = soil_given(made.last_watering(trip.leaves), forecast, today)
  (visits, dry) = visits_and_waits(soil, today, trip, forecast.estimate)
  Care { ..made, visits: made.visits + visits, dry: made.dry + dry, needs_dates_checked: false }
}

// How the soil stands, given a watering that may not be in the diary. Entries of later days still
// count.
fn soil_given(watering: Day?, forecast: Forecast, today: Day) -> Soil {
  // The watering is taken as made, unless there's been a later one or the pot has new soil.
  claim if watering is some(day) and not forecast.pot.entries.any(it => it.day > day) {
    result.watered is some(last) and last >= day
  }

  known = soil_on(today, forecast, today)
  day = watering else return known
  is_in_new_soil = forecast.pot.entries.any(it => it.day > day and it.event is :repotted(_, _))
  if is_in_new_soil or (known.watered is some(recorded) and recorded >= day) { return known }

  checked: Check? = if known.checked is some(check) and check.day > day { check } else { none }
  due = schedule.next_day(:water, Evidence { watered: day, checked }, forecast.estimate)
    else panic("a watered pot has a next watering")
  Soil { watered: day, checked, due }
}

// Only this many days before a trip are played out, so that a mistyped year can't stall the page.
const days_foreseen = 366

// How the soil is expected to stand on a day, if it's watered whenever it's due before then.
pub fn soil_on(day: Day, forecast: Forecast, today: Day) -> Soil {
  spec known = forecast.study.evidence
  spec first_due = forecast.next_watering else today
  claim if max(first_due, today) >= day {
    result.watered == known.watered and result.checked == known.checked and result.due == first_due
  } else {
    result.checked is none
      and result.watered is some(last)
      and max(first_due, today) <= last < day <= result.due
      and result.due == schedule.dry_again(last, forecast.estimate)
  }

  (watered, checked) = (forecast.study.evidence.watered, forecast.study.evidence.checked)
  var soil = Soil { watered, checked, due: forecast.next_watering else today }
  while max(soil.due, today) < day {
    soil = watered_on(max(max(soil.due, today), day - days_foreseen), forecast.estimate)
  }

  soil
}

// How the sitter's note and the “Welcome back” list name a pot.
pub fn label_of(forecast: Forecast) -> Text { "{forecast.pot.name} ({forecast.room.name})" }

// A pot's care, with the pot and its name as they are now.
pub data NamedCare { pot: Pot, label: Text, care: Care }

// The plan keeps its own order, and pots that have been removed drop out.
pub fn with_names(plan: [Care], all: [Forecast]) -> List<NamedCare> {
  claim result.map(it => it.care) == plan.filter(care => all.any(it => it.pot.id == care.pot_id))
  claim every named in result {
    named.pot.id == named.care.pot_id
      and any it in all { it.pot == named.pot and named.label == label_of(it) }
  }

  var named = List<NamedCare>()
  for care in plan {
    found = all.first_where(it => it.pot.id == care.pot_id) else continue
    named.push(NamedCare { pot: found.pot, label: label_of(found), care })
  }

  named
}
