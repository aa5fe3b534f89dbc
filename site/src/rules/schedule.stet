// When a pot should next be checked and watered.
import ./estimate { Days, Estimate }
import ./evidence { Evidence }
import ./pot { Feel }
import ./seasons { Day }

pub type Chore = check | water

// A pot is checked as soon as it could be dry, which is how its estimate narrows.
pub fn drying_days(days: Days, chore: Chore) -> Int {
  if chore == :check { days.least } else { days.likely }
}

// Whatever the calendar says, soil that still held water gets this long before it's due again.
pub fn days_left(feel: Feel, drying: Int) -> Int {
  match feel {
    :wet => (drying + 2) / 3
    :damp => (drying + 7) / 8
    :dry => 0
  }
}

pub fn is_due(chore: Chore, evidence: Evidence, estimate: Estimate, day: Int) -> Bool {
  spec days = if chore == :check { estimate.on_day(day).least } else { estimate.on_day(day).likely }
  spec has_had_time =
    evidence.watered is none or evidence.watered is some(since) and day >= since + days

  // Unless it was found dry, a pot isn't due before its drying time has passed.
  claim if result { has_had_time or evidence.checked?.feel == :dry }

  // It's due then, and no check puts that off for more than a third of its drying time.
  claim if has_had_time
      and (evidence.checked is none
        or evidence.checked is some(felt) and (day - felt.day) * 3 >= days) {
    result
  }

  drying = drying_days(estimate.on_day(day), chore)
  if evidence.checked is some(check) {
    if check.feel == :dry { return true }
    if day < check.day + days_left(check.feel, drying) { return false }
  }

  watered = evidence.watered else return true
  day >= watered + drying
}

// It's the first day on which the chore is due, or none if nothing is known about the soil.
pub spec fn is_next(next: Int?, chore: Chore, evidence: Evidence, estimate: Estimate) -> Bool {
  latest = evidence.latest_day() else return next is none
  next is some(due)
    and latest <= due
    and is_due(chore, evidence, estimate, due)
    and every earlier in latest..due { not is_due(chore, evidence, estimate, earlier) }
}

pub fn next_day(chore: Chore, evidence: Evidence, estimate: Estimate) -> Int? {
  claim is_next(result, chore, evidence, estimate)

  var day: Int = try evidence.latest_day()
  while not is_due(chore, evidence, estimate, day) { day += 1 }
  day
}

// The day by which the pot would be dry again, if it were watered on this one.
pub fn dry_again(watered: Day, estimate: Estimate) -> Int {
  claim result > watered
  claim result - watered >= estimate.on_day(result).likely
  claim every day in watered..result { day - watered < estimate.on_day(day).likely }

  next_day(:water, Evidence { watered }, estimate) else panic("a watered pot has a next watering")
}
