// Steps that promises.stet and timed_checks.stet draw on. Most follow a wet check through each
// stage of a forecast, and show that no stage can turn it into a shorter time. None of this is ever
// run.
import ../diary { Diary }
import ../estimate { Estimate, Findings, Hours, Study }
import ../evidence { Check, Clue, Evidence, gather }
import ../forecast { Forecast, is_forecast_of, studies }
import ../guide { Climate, Planting }
import ../narrowing { Bounds, Limit, narrow }
import ../pot { Entry, Pot }
import ../schedule { Chore }
import ../seasons { Day, Hemisphere, Percent, Season }

// No List holds more than this, though a slice in a proof may.
pub const max_list_size = 1 << 48

// Entries and evidence

pub proof fn gather_one_more(entries: [Entry]) {
  require entries.size > 0

  spec last = entries.size - 1
  claim identical(gather(entries), gather(entries[..last]).after(entries[last]))
}

pub proof fn evidence_is_no_newer(entries: [Entry], day: Day) {
  require every at in 1..entries.size { entries[at - 1].day <= entries[at].day }
  require (entries.last()?.day else 0) <= day
  claim is_no_newer(gather(entries), day)

  if entries.size > 0 { evidence_is_no_newer(entries[..entries.size - 1], day) }
}

pub spec fn is_no_newer(evidence: Evidence, day: Day) -> Bool {
  (evidence.watered else 0) <= day and (evidence.checked?.day else 0) <= day
}

pub spec fn has_check_on(entries: [Entry], day: Day) -> Bool {
  any it in entries { it.day == day and it.event is :checked(_, _) }
}

pub proof fn evidence_ends_with_the_latest(entries: [Entry], evidence: Evidence) {
  require gather(entries) returns _ and evidence == gather(entries)
  claim if entries.last()?.event is none | some(:repotted(_, _)) { evidence.latest_day() is none }
  claim if entries.last() is some(latest) and latest.event is :checked(feel, false) {
    evidence.checked == Check { day: latest.day, feel }
  }

  claim if entries.last() is some(latest) and latest.event is :checked(_, true) | :watered {
    evidence.watered == latest.day and evidence.checked is none
  }
}

// The entry at this position is a watering on this day, and none since is a repotting or left the
// pot dry.
pub spec fn is_freshly_watered(entries: [Entry], watering: Size, day: Day) -> Bool {
  watering < entries.size
    and entries[watering].day == day
    and entries[watering].event is :watered | :checked(_, true)
    and every at in watering + 1..entries.size {
      entries[at].event is not :repotted(_, _) | :checked(:dry, false)
    }
}

pub proof fn evidence_has_a_fresh_watering(entries: [Entry], watering: Size, day: Day) {
  require is_freshly_watered(entries, watering, day) and entries.size <= max_list_size
  require every at in watering..entries.size { entries[at].day == day }
  claim gather(entries).watered == day and gather(entries).latest_day() == day
  claim gather(entries).checked?.feel != :dry

  gather_one_more(entries)
  if watering + 1 < entries.size {
    evidence_has_a_fresh_watering(entries[..entries.size - 1], watering, day)
  }
}

// The check at this position needn't be the last entry.
pub proof fn a_check_keeps_the_watering(entries: [Entry], at: Size) {
  require entries.get(at)?.event is some(:checked(_, false)) and entries.size <= max_list_size

  spec others = entries[..at] + entries[at + 1..]
  claim gather(entries).watered == gather(others).watered
  claim entries.last_where(it => it.event.is_watering())
    == others.last_where(it => it.event.is_watering())

  gather_one_more(entries)
  if at + 1 < entries.size { a_check_keeps_the_watering(entries[..entries.size - 1], at) }
}

pub proof fn evidence_has_the_last_watering(entries: [Entry]) {
  require entries.size <= max_list_size
  claim if gather(entries).watered is some(day) {
    entries.last_where(it => it.event.is_watering())?.day == day
  }

  if entries.size > 0 {
    evidence_has_the_last_watering(entries[..entries.size - 1])
    gather_one_more(entries)
  }
}

// Bounds

spec fn bounds_grow(from: Bounds, to: Bounds) -> Bool {
  from.low <= to.low and from.high <= to.high
}

proof fn a_limit_keeps_order(from: Bounds, to: Bounds, limit: Limit) {
  require bounds_grow(from, to)
  claim bounds_grow(from.after(limit), to.after(limit))
}

pub proof fn narrow_one_more(start: Bounds, limits: [Limit]) {
  require limits.size > 0

  spec last = limits.size - 1
  claim narrow(start, limits) == narrow(start, limits[..last]).after(limits[last])
}

pub proof fn narrowing_keeps_order(from: Bounds, to: Bounds, limits: [Limit]) {
  require bounds_grow(from, to)
  claim bounds_grow(narrow(from, limits), narrow(to, limits))

  if limits.size > 0 {
    last = limits.size - 1
    narrowing_keeps_order(from, to, limits[..last])
    narrow_one_more(from, limits)

    // This is the heart of the proof: no clue can make longer bounds end up below shorter ones.
    a_limit_keeps_order(narrow(from, limits[..last]), narrow(to, limits[..last]), limits[last])
  }
}

// The second list is the first, perhaps with one more floor.
pub spec fn gains_only_a_floor(from: [Limit], to: [Limit]) -> Bool {
  to == from or (to.last() is some(:at_least(_)) and to[..to.size - 1] == from)
}

proof fn a_floor_only_raises(from: Bounds, to: Bounds, limits: [Limit], more: [Limit]) {
  require bounds_grow(from, to) and gains_only_a_floor(limits, more)
  claim bounds_grow(narrow(from, limits), narrow(to, more))

  narrowing_keeps_order(from, to, limits)
  if more != limits { narrow_one_more(to, more) }
}

// Studies

pub spec fn findings_grow(from: Findings, to: Findings) -> Bool {
  gains_only_a_floor(from.limits, to.limits)
    and from.dryings == to.dryings
    and from.scale <= to.scale
}

pub spec fn study_grows(from: Study, to: Study) -> Bool {
  from.pot_id == to.pot_id
    and from.planting == to.planting
    and findings_grow(from.summer, to.summer)
    and findings_grow(from.winter, to.winter)
}

pub spec fn shelf_grows(from: [Study], to: [Study]) -> Bool {
  from.size == to.size and every at in 0..from.size { study_grows(from[at], to[at]) }
}

proof fn a_moist_clue_grows_findings(
  clues: [Clue],
  more: [Clue],
  planting: Planting,
  season: Season,
  hemisphere: Hemisphere,
) {
  require more == clues
    or (more.last()?.feel is some(:wet | :damp) and more[..more.size - 1] == clues)

  spec from = estimate.findings_from(clues, planting, season, hemisphere)
  spec to = estimate.findings_from(more, planting, season, hemisphere)
  claim findings_grow(from, to)

  start = Bounds.around(narrowing.as_expected)
  a_floor_only_raises(start, start, from.limits, to.limits)
}

pub proof fn a_moist_check_grows_a_study(from: Pot, to: Pot, check: Entry, hemisphere: Hemisphere) {
  require check.event is :checked(:wet | :damp, _) and to.entries == from.entries + [check]
  require to.id == from.id and to.planting == from.planting
  claim study_grows(estimate.study_of(from, hemisphere), estimate.study_of(to, hemisphere))

  (clues, more) = (gather(from.entries).clues, gather(to.entries).clues)
  a_moist_clue_grows_findings(clues, more, from.planting, :summer, hemisphere)
  a_moist_clue_grows_findings(clues, more, from.planting, :winter, hemisphere)
}

// Estimates

pub proof fn first_guess_grows(
  from: Study,
  to: Study,
  season: Season,
  shelf: [Study],
  grown: [Study],
) {
  require study_grows(from, to) and shelf_grows(shelf, grown)
  claim estimate.first_guess(from, season, shelf) <= estimate.first_guess(to, season, grown)

  loans_grow(from, to, season, shelf, grown)
}

proof fn loans_grow(from: Study, to: Study, season: Season, shelf: [Study], grown: [Study]) {
  require study_grows(from, to) and shelf_grows(shelf, grown)
  claim shelf.count(it => it.loan(from, season) is not none)
    == grown.count(it => it.loan(to, season) is not none)
  claim shelf.sum(it => it.loan(from, season) else 0) <= grown.sum(it => it.loan(to, season) else 0)

  if shelf.size > 0 {
    loans_grow(from, to, season, shelf[..shelf.size - 1], grown[..shelf.size - 1])
  }
}

pub proof fn loans_add_up_alike(
  from: Study,
  to: Study,
  season: Season,
  shelf: [Study],
  changed: [Study],
) {
  require shelf.size == changed.size
  require every at in 0..shelf.size { shelf[at].loan(from, season) == changed[at].loan(to, season) }
  claim shelf.count(it => it.loan(from, season) is not none)
    == changed.count(it => it.loan(to, season) is not none)
  claim shelf.sum(it => it.loan(from, season) else 0)
    == changed.sum(it => it.loan(to, season) else 0)

  if shelf.size > 0 {
    loans_add_up_alike(from, to, season, shelf[..shelf.size - 1], changed[..shelf.size - 1])
  }
}

pub spec fn hours_grow(from: Hours, to: Hours) -> Bool {
  from.least <= to.least and from.most <= to.most
}

pub proof fn hours_in_grows(
  from: Study,
  to: Study,
  season: Season,
  climate: Climate,
  shelf: [Study],
  grown: [Study],
) {
  require study_grows(from, to) and shelf_grows(shelf, grown)
  claim hours_grow(
    estimate.hours_in(from, season, climate, shelf),
    estimate.hours_in(to, season, climate, grown),
  )

  first_guess_grows(from, to, season, shelf, grown)
  a_floor_only_raises(
    Bounds.around(estimate.first_guess(from, season, shelf)),
    Bounds.around(estimate.first_guess(to, season, grown)),
    from.findings(season).limits,
    to.findings(season).limits,
  )
}

pub spec fn estimate_grows(from: Estimate, to: Estimate) -> Bool {
  hours_grow(from.summer, to.summer)
    and hours_grow(from.winter, to.winter)
    and from.hemisphere == to.hemisphere
}

proof fn days_grow(from: Estimate, to: Estimate, share: Percent) {
  require estimate_grows(from, to)
  claim 1 <= from.at_share(share).likely <= to.at_share(share).likely
}

// Dates

// The later evidence has the same dates, or those that a newer wet check left.
pub spec fn follows(evidence: Evidence, later: Evidence, wet: Entry) -> Bool {
  is_same = later.watered == evidence.watered and later.checked == evidence.checked
  was_left = later.watered == evidence.watered
    and later.checked == Check { day: wet.day, feel: :wet }
  was_watered = later.watered == wet.day and later.checked is none
  is_same or (is_no_newer(evidence, wet.day) and (was_left or was_watered))
}

proof fn a_wet_check_follows(from: Pot, to: Pot, wet: Entry) {
  require wet.event is :checked(:wet, _) and to.entries == from.entries + [wet]
  claim follows(gather(from.entries), gather(to.entries), wet)

  gather_one_more(to.entries)
  evidence_is_no_newer(from.entries, wet.day)
}

proof fn watering_is_no_sooner(
  evidence: Evidence,
  later: Evidence,
  wet: Entry,
  from: Forecast,
  to: Forecast,
) {
  require estimate_grows(from.estimate, to.estimate) and follows(evidence, later, wet)
  require schedule.is_next(from.next_watering, :water, evidence, from.estimate)
  require schedule.is_next(to.next_watering, :water, later, to.estimate)
  claim if from.next_watering is some(due) { to.next_watering is some(day) and day >= due }

  if to.next_watering is some(day) {
    days_grow(from.estimate, to.estimate, seasons.summer_share(day, to.estimate.hemisphere))
  }
}

pub spec fn has_its_dates(made: Forecast) -> Bool {
  schedule.is_next(made.next_check, :check, made.study.evidence, made.estimate)
    and schedule.is_next(made.next_watering, :water, made.study.evidence, made.estimate)
}

pub proof fn dates_are_in_order(made: Forecast) {
  require has_its_dates(made)
  claim if made.next_watering is some(due) { made.next_check is some(day) and day <= due }
  claim if made.study.evidence.latest_day() is some(latest)
      and made.study.evidence.checked?.feel != :dry {
    made.next_check is some(day) and day > latest
  }
}

// The whole diary

pub proof fn a_forecast_reads_its_pot(home: Diary, at: Size, made: Forecast) {
  require studies(home) returns _ and is_forecast_of(made, home, at, studies(home))
  claim gather(home.pots[at].entries) returns _
  claim made.study.evidence == gather(home.pots[at].entries) and has_its_dates(made)
}

pub proof fn a_moist_check_grows_the_shelf(before: Diary, after: Diary, felt: Size, check: Entry) {
  require diary.gains_entry(before, after, felt, check) and check.event is :checked(:wet | :damp, _)
  claim shelf_grows(studies(before), studies(after))

  a_moist_check_grows_a_study(before.pots[felt], after.pots[felt], check, before.hemisphere)
}

pub proof fn a_wet_check_is_the_only_news(
  before: Diary,
  after: Diary,
  felt: Size,
  wet: Entry,
  at: Size,
) {
  require diary.gains_entry(before, after, felt, wet) and wet.event is :checked(:wet, _)
  require at < before.pots.size
  claim follows(studies(before)[at].evidence, studies(after)[at].evidence, wet)

  a_wet_check_follows(before.pots[felt], after.pots[felt], wet)
}

pub proof fn forecast_is_no_shorter(
  before: Diary,
  after: Diary,
  at: Size,
  shelf: [Study],
  grown: [Study],
  from: Forecast,
  to: Forecast,
) {
  require is_forecast_of(from, before, at, shelf) and is_forecast_of(to, after, at, grown)
  require after.hemisphere == before.hemisphere and to.room.climate == from.room.climate
  require shelf_grows(shelf, grown)
  claim estimate_grows(from.estimate, to.estimate)

  hours_in_grows(shelf[at], grown[at], :summer, from.room.climate, shelf, grown)
  hours_in_grows(shelf[at], grown[at], :winter, from.room.climate, shelf, grown)
}

pub proof fn forecast_is_no_sooner(
  before: Diary,
  after: Diary,
  at: Size,
  wet: Entry,
  shelf: [Study],
  grown: [Study],
  from: Forecast,
  to: Forecast,
) {
  require is_forecast_of(from, before, at, shelf) and is_forecast_of(to, after, at, grown)
  require after.hemisphere == before.hemisphere and to.room.climate == from.room.climate
  require shelf_grows(shelf, grown) and follows(shelf[at].evidence, grown[at].evidence, wet)
  claim if from.next_watering is some(due) { to.next_watering is some(day) and day >= due }

  forecast_is_no_shorter(before, after, at, shelf, grown, from, to)
  watering_is_no_sooner(shelf[at].evidence, grown[at].evidence, wet, from, to)
}
