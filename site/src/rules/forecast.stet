// All that the page says about each pot, worked out afresh from the diary.
import ./diary { Diary, Room }
import ./estimate { Estimate, Study }
import ./pot { Pot }
import ./schedule
import ./seasons

pub type Forecast {
  pub readonly pot: Pot,
  pub readonly room: Room,
  pub readonly study: Study,
  pub readonly estimate: Estimate,
  // These are none until a new or repotted plant has been checked or watered.
  pub readonly next_check: Int?,
  pub readonly next_watering: Int?,
}
  // Unless it was left dry, a pot isn't due for water until after its latest check or watering.
  claim if @study.evidence.latest_day() is some(latest) and @study.evidence.checked?.feel != :dry {
    @next_watering is some(due) and due > latest
  }
  claim (@next_watering else 0) >= 0

// The forecasts are in the same order as the pots.
pub fn forecasts(diary: Diary) -> List<Forecast> {
  // Every screen needs these, so a diary that had none would lock its owner out.
  claim never panics
  claim terminates

  claim result.size == diary.pots.size
  claim every at in 0..result.size { is_forecast_of(result[at], diary, at, studies(diary)) }

  shelf = studies(diary)
  List.filled_by(diary.pots.size, at => forecast_for(diary, at, shelf))
}

pub fn studies(diary: Diary) -> List<Study> {
  diary.pots.map(pot => estimate.study_of(pot, diary.hemisphere))
}

// Every field of the forecast comes from the pot at this position.
pub spec fn is_forecast_of(made: Forecast, diary: Diary, at: Int, shelf: [Study]) -> Bool {
  0 <= at < diary.pots.size
    and at < shelf.size
    and made.pot == diary.pots[at]
    and made.room == diary.room_of(diary.pots[at])
    and made.study == shelf[at]
    and estimate.estimate_for(shelf[at], made.room.climate, shelf, diary.hemisphere) returns _
    and made.estimate
      == estimate.estimate_for(shelf[at], made.room.climate, shelf, diary.hemisphere)
    and schedule.is_next(made.next_check, :check, shelf[at].evidence, made.estimate)
    and schedule.is_next(made.next_watering, :water, shelf[at].evidence, made.estimate)
}

fn forecast_for(diary: Diary, at: Int, shelf: [Study]) -> Forecast {
  claim is_forecast_of(result, diary, at, shelf)

  (pot, study) = (diary.pots[at], shelf[at])
  room = diary.room_of(pot)
  drying = estimate.estimate_for(study, room.climate, shelf, diary.hemisphere)
  next_check = schedule.next_day(:check, study.evidence, drying)
  next_watering = schedule.next_day(:water, study.evidence, drying)
  Forecast { pot, room, study, estimate: drying, next_check, next_watering }
}

// What a pot needs today, from the most urgent to the least.
pub type Need = found_dry | likely_dry | maybe_dry | first_check | check_dates | nothing

pub fn Forecast.need(self, today: Int) -> Need {
  claim never panics
  claim terminates

  if @pot.has_entry_after(today) { return :check_dates }
  (some(check), some(watering)) = (@next_check, @next_watering) else return :first_check
  if @study.evidence.checked?.feel == :dry { return :found_dry }
  if watering <= today { :likely_dry } else if check <= today { :maybe_dry } else { :nothing }
}

// Today's pots, with the most urgent first.
pub fn todays_list(all: [Forecast], today: Int) -> List<Forecast> {
  claim is_permutation(result, all.filter(it => it.need(today) != :nothing))

  claim every at in 1..result.size {
    Int(result[at - 1].need(today)) <= Int(result[at].need(today))
  }

  // No pot that's due for water is left off.
  claim every it in all {
    if it.next_watering is some(due) and due <= today { result.has(it) }
  }

  // Nor is one that's due for a check, or has yet to have its first.
  claim every it in all {
    if (it.next_check else today) <= today { result.has(it) }
  }

  // Nor is one with any entry in the future, since its dates can't be trusted.
  claim every it in all {
    if has_future_entry(it.pot, today) { result.has(it) }
  }

  // Those come after all the others.
  claim every at in 1..result.size {
    if has_future_entry(result[at - 1].pot, today) { has_future_entry(result[at].pot, today) }
  }

  // Any other pot whose dates are both still to come is only there if it was left dry.
  claim every it in result {
    (it.next_check else today) <= today
      or (it.next_watering else today) <= today
      or it.study.evidence.checked?.feel == :dry
      or has_future_entry(it.pot, today)
  }

  all
    .filter(it => it.need(today) != :nothing)
    .sorted_by(it => (Int(it.need(today)), it.next_watering else today))
}

pub spec fn has_future_entry(pot: Pot, today: Int) -> Bool {
  pot.entries.any(entry => entry.day > today)
}

// A rough idea of how much of its water the soil has left.
pub fn Forecast.moisture(self, today: Int) -> seasons.Percent? {
  due = try @next_watering
  if due <= today { return 0 }
  since = @study.evidence.watered else due - @estimate.on_day(due).likely
  min(100, (due - today) * 100 / max(1, due - since))
}

// The days in the week after today that have a check, each with its pots' names.
pub fn coming_up(all: [Forecast], today: seasons.Day) -> List<(Int, List<Text>)> {
  claim every it in all {
    if it.next_check is some(due) and today < due <= today + 7 {
      any line in result { line.0 == due and line.1.has(it.pot.name) }
    }
  }

  claim every line in result {
    today < line.0 <= today + 7
      and line.1 == all.filter(it => it.next_check == line.0).map(it => it.pot.name)
  }

  var days = List<(Int, List<Text>)>()
  for day in today + 1..=today + 7 {
    names = all.filter(it => it.next_check == day).map(it => it.pot.name)
    if not names.is_empty() { days.push((day, names)) }
  }

  days
}

// The pots that this one's estimate for a season still borrows from.
pub fn Forecast.lenders(self, season: seasons.Season, all: [Forecast]) -> List<Pot> {
  if @study.findings(season).dryings >= estimate.enough_dryings { return [] }
  all.filter(other => other.study.loan(@study, season) is not none).map(other => other.pot)
}
