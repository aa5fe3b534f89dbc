// What a pot's entries say about its present soil.
import ./guide { Climate }
import ./pot { Entry, Feel }
import ./seasons { Day }

// On `day`, the soil felt this way, `days_after` it had been watered.
pub data Clue { day: Day, days_after: Day, feel: Feel, climate: Climate }

pub data Check { day: Day, feel: Feel }

pub data Evidence {
  clues: List<Clue> = [],
  watered: Day? = none,
  // The latest check since it was watered.
  checked: Check? = none,
  // The climate in which it has been drying since it was watered. This is none once the drying can
  // no longer be timed, because the soil has been found dry, the pot has moved or a watering may
  // have gone unrecorded during a trip.
  drying_in: Climate? = none,
}

pub fn Evidence.latest_day(self) -> Day? {
  if @checked is some(check) { check.day } else { @watered }
}

pub fn gather(entries: [Entry]) -> Evidence {
  claim never panics
  claim result.clues.size <= entries.size

  var evidence = Evidence {}
  for at, entry in entries {
    invariant evidence.clues.size <= at

    evidence = evidence.after(entry)
  }

  evidence
}

// The day of the watering that a new check on this day would be timed from.
pub fn timed_from(entries: [Entry], day: Day) -> Day? {
  gather(entries.filter(it => it.day <= day)).watered
}

pub fn Evidence.after(take self, entry: Entry) -> Evidence {
  match entry.event {
    :checked(feel, false) => @after_check(entry, feel)
    :checked(feel, true) => @after_check(entry, feel).after_watering(entry)
    :watered => @after_watering(entry)
    // New soil in a new container dries at its own pace.
    :repotted(_, _) => Evidence {}
  }
}

fn Evidence.after_check(take self, entry: Entry, feel: Feel) -> Evidence {
  var next = self
  (day, climate) = (entry.day, entry.climate)
  is_timed = next.drying_in == climate and not entry.is_after_trip

  // Moist soil is no news if the pot has been felt today, but the drying is still being timed.
  is_repeat = feel != :dry and next.checked?.day == day
  if is_timed and not is_repeat and next.watered is some(watered) and watered < day {
    next.clues.push(Clue { day, days_after: day - watered, feel, climate })
  }

  if feel == :dry or not is_timed { next.drying_in = none }
  next.checked = Check { day, feel }
  next
}

fn Evidence.after_watering(take self, entry: Entry) -> Evidence {
  Evidence { ..self, watered: entry.day, checked: none, drying_in: entry.climate }
}
