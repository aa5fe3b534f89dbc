// The rules that run all the way from a diary's entries to its forecasts. The brief's three come
// first, and then those on learning, dates, trips and Undo. One more is in timed_checks.stet, and
// the proofs' steps are in proofs/. Those about a wet or a marked check are for one that goes at
// the end, and entering.stet holds a forgotten one to them.
import ./away
import ./diary { Diary, Trip }
import ./entering
import ./estimate { Study }
import ./evidence { gather }
import ./forecast { Forecast, forecasts, is_forecast_of, studies }
import ./guide { Climate }
import ./pot { Entry, Event, Insertion, Pot }
import ./proofs/lemmas
import ./seasons { Day, Hemisphere, Season }
import ./trip
import ./welcome

part proofs/independence

// The brief's first rule: wet soil

// Finding the soil still wet never brings the next watering forward. That goes for the pot that was
// felt, whether or not it was then watered, and for every other pot, which may borrow from it.
pub proof fn wet_soil_never_brings_a_watering_forward(
  before: Diary,
  after: Diary,
  felt: Size,
  wet: Entry,
  other: Size,
) {
  require diary.gains_entry(before, after, felt, wet) and wet.event is :checked(:wet, _)
  require forecasts(before) returns _ and forecasts(after) returns _
  require other < before.pots.size

  spec from = forecasts(before)[other]
  spec to = forecasts(after)[other]
  claim if from.next_watering is some(due) { to.next_watering is some(day) and day >= due }

  lemmas.a_moist_check_grows_the_shelf(before, after, felt, wet)
  lemmas.a_wet_check_is_the_only_news(before, after, felt, wet, other)
  lemmas.forecast_is_no_sooner(before, after, other, wet, studies(before), studies(after), from, to)
}

// The brief's second rule: the last watering date

// Checking a pot without watering it leaves every pot's last watering date alone. That goes for the
// date that's shown, and for the one that its forecast counts from.
pub proof fn a_check_is_not_a_watering(
  before: Diary,
  after: Diary,
  felt: Size,
  check: Entry,
  other: Size,
) {
  require diary.gains_entry(before, after, felt, check) and check.event is :checked(_, false)
  require forecasts(before) returns _ and forecasts(after) returns _
  require other < before.pots.size

  spec from = forecasts(before)[other]
  spec to = forecasts(after)[other]
  claim to.pot.last_watered() == from.pot.last_watered()
  claim to.study.evidence.watered == from.study.evidence.watered

  lemmas.a_forecast_reads_its_pot(before, other, from)
  lemmas.a_forecast_reads_its_pot(after, other, to)
  lemmas.a_check_keeps_the_watering(after.pots[felt].entries, before.pots[felt].entries.size)
}

// So does a forgotten check.
pub proof fn a_forgotten_check_is_not_a_watering(
  before: Diary,
  after: Diary,
  pot_id: Int,
  check: Insertion,
  other: Size,
) {
  require diary.gains_insertion(before, after, pot_id, check)
  require check.entry().event is :checked(_, false) and other < before.pots.size
  require forecasts(before) returns _ and forecasts(after) returns _

  spec from = forecasts(before)[other]
  spec to = forecasts(after)[other]
  claim to.pot.last_watered() == from.pot.last_watered()
  claim to.study.evidence.watered == from.study.evidence.watered

  lemmas.a_forecast_reads_its_pot(before, other, from)
  lemmas.a_forecast_reads_its_pot(after, other, to)
  lemmas.a_check_keeps_the_watering(check.entries, check.at)
}

// If a forecast counts from a watering, that's the one that's shown as the last.
pub proof fn a_forecast_counts_from_the_last_watering(home: Diary, at: Size) {
  require at < home.pots.size and forecasts(home) returns _

  spec made = forecasts(home)[at]
  claim if made.study.evidence.watered is some(day) { home.pots[at].last_watered() == day }

  lemmas.evidence_has_the_last_watering(home.pots[at].entries)
}

// The brief's third rule: a repotting. That the old entries stay is the diary's own claim.

// After a repotting, all that a pot's forecast and its loans are made from is just as it would be
// for a new pot with no entries.
pub proof fn a_repotting_starts_afresh(pot: Pot, hemisphere: Hemisphere) {
  require pot.entries.last()?.event is some(:repotted(_, _))

  spec new_pot = Pot(pot.id, pot.name, pot.room_id, pot.planting)
  claim estimate.study_of(pot, hemisphere) == estimate.study_of(new_pot, hemisphere)

  lemmas.gather_one_more(pot.entries)
}

// Whatever has been recorded since a repotting, the entries up to it count for nothing. Every pot's
// evidence, ranges and dates are just what they would be if those had never been written.
pub proof fn old_soil_never_counts_again(
  home: Diary,
  trimmed: Diary,
  repotted: Size,
  repotting: Size,
  other: Size,
) {
  require differs_only_in_entries(home, trimmed, repotted)
  require home.pots[repotted].entries.get(repotting)?.event is some(:repotted(_, _))
  require trimmed.pots[repotted].entries == home.pots[repotted].entries[repotting + 1..]
  require forecasts(home) returns _ and forecasts(trimmed) returns _
  require other < home.pots.size

  spec from = forecasts(home)[other]
  spec to = forecasts(trimmed)[other]
  claim from.study == to.study and from.estimate == to.estimate
  claim from.next_check == to.next_check and from.next_watering == to.next_watering

  // A forecast reads the entries only through the studies, so it's enough that those are the same.
  old_soil_leaves_the_shelf_alone(home, trimmed, repotted, repotting)
}

spec fn differs_only_in_entries(home: Diary, changed: Diary, at: Size) -> Bool {
  at < home.pots.size
    and changed.pots.size == home.pots.size
    and changed.rooms == home.rooms
    and changed.hemisphere == home.hemisphere
    and changed.pots[at].id == home.pots[at].id
    and changed.pots[at].room_id == home.pots[at].room_id
    and changed.pots[at].planting == home.pots[at].planting
    and every other in 0..home.pots.size {
      other == at or identical(changed.pots[other], home.pots[other])
    }
}

// Learning

// Wet or damp soil never shortens either end of any pot's range, in either season.
pub proof fn moist_soil_never_shortens_a_range(
  before: Diary,
  after: Diary,
  felt: Size,
  check: Entry,
  other: Size,
) {
  require diary.gains_entry(before, after, felt, check) and check.event is :checked(:wet | :damp, _)
  require forecasts(before) returns _ and forecasts(after) returns _
  require other < before.pots.size

  spec from = forecasts(before)[other]
  spec to = forecasts(after)[other]
  claim lemmas.estimate_grows(from.estimate, to.estimate)

  lemmas.a_moist_check_grows_the_shelf(before, after, felt, check)
  lemmas.forecast_is_no_shorter(before, after, other, studies(before), studies(after), from, to)
}

// Wet or damp soil changes no pot's range, if its pot already has a check that day.
pub proof fn a_repeated_check_changes_no_range(
  before: Diary,
  after: Diary,
  felt: Size,
  check: Entry,
  other: Size,
) {
  require diary.gains_entry(before, after, felt, check) and check.event is :checked(:wet | :damp, _)
  require lemmas.has_check_on(before.pots[felt].entries, check.day)
  require forecasts(before) returns _ and forecasts(after) returns _
  require other < before.pots.size

  spec from = forecasts(before)[other]
  spec to = forecasts(after)[other]
  claim from.estimate == to.estimate

  a_repeated_check_is_no_clue(before.pots[felt], after.pots[felt], check)
  the_same_clues_give_the_same_range(before, after, other)
}

// Nor does a forgotten “Wet, left it” or “Damp, left it”. If it's marked, entering.stet sees to
// that.
pub proof fn a_repeated_forgotten_check_changes_no_range(
  before: Diary,
  after: Diary,
  felt: Size,
  check: Insertion,
  other: Size,
) {
  require felt < before.pots.size and before.pot_position(before.pots[felt].id) == felt
  require diary.gains_insertion(before, after, before.pots[felt].id, check)
  require pot.is_in_its_place(check) and not check.entry().is_after_trip
  require check.entry().event is :checked(:wet | :damp, false)
  require lemmas.has_check_on(before.pots[felt].entries, check.entry().day)
  require forecasts(before) returns _ and forecasts(after) returns _
  require other < before.pots.size

  spec from = forecasts(before)[other]
  spec to = forecasts(after)[other]
  claim from.estimate == to.estimate

  a_repeated_forgotten_check_is_no_clue(before.pots[felt], after.pots[felt], check)
  the_same_clues_give_the_same_range(before, after, other)
}

// No entry of any kind changes the forecast for a plant of another family.
pub proof fn an_entry_leaves_other_families_alone(
  before: Diary,
  after: Diary,
  felt: Size,
  entry: Entry,
  other: Size,
) {
  require diary.gains_entry(before, after, felt, entry) and other < before.pots.size
  require before.pots[other].planting.kind.family != before.pots[felt].planting.kind.family
  require forecasts(before) returns _ and forecasts(after) returns _

  spec from = forecasts(before)[other]
  spec to = forecasts(after)[other]
  claim from == to

  an_entry_changes_one_study(before, after, felt, entry, other)
  forecast_is_the_same(before, after, other, studies(before), studies(after), from, to)
}

// Nor does a forgotten one.
pub proof fn a_forgotten_entry_leaves_other_families_alone(
  before: Diary,
  after: Diary,
  felt: Size,
  entry: Insertion,
  other: Size,
) {
  require felt < before.pots.size and before.pot_position(before.pots[felt].id) == felt
  require diary.gains_insertion(before, after, before.pots[felt].id, entry)
  require other < before.pots.size
  require before.pots[other].planting.kind.family != before.pots[felt].planting.kind.family
  require forecasts(before) returns _ and forecasts(after) returns _

  spec from = forecasts(before)[other]
  spec to = forecasts(after)[other]
  claim from == to

  forecast_is_the_same(before, after, other, studies(before), studies(after), from, to)
}

// Dates

// However wrong its estimate may be, a pot isn't due for water on a day when it was last found
// moist or watered, and is due on the day that it's left dry.
pub proof fn a_finger_overrules_the_estimate(home: Diary, at: Size, latest: Entry) {
  require at < home.pots.size and home.pots[at].entries.last() == latest

  spec next = forecasts(home)[at].next_watering
  claim if latest.event is :checked(:wet | :damp, _) | :checked(_, true) | :watered {
    next is some(day) and day > latest.day
  }

  claim if latest.event is :checked(:dry, false) { next is some(day) and day == latest.day }

  lemmas.gather_one_more(home.pots[at].entries)
}

// A pot is up for a check by the day that it's due for water, but not again on a day when it was
// last found moist or watered.
pub proof fn a_check_comes_before_a_watering(home: Diary, at: Size) {
  require at < home.pots.size and forecasts(home) returns _

  spec made = forecasts(home)[at]
  claim if made.next_watering is some(due) { made.next_check is some(day) and day <= due }
  claim if home.pots[at].entries.last() is some(latest)
      and latest.event is :checked(:wet | :damp, _) | :checked(_, true) | :watered {
    made.next_check is some(day) and day > latest.day
  }

  // Only a pot that's new or has just been repotted has no dates.
  spec is_unknown = home.pots[at].entries.last()?.event is none | some(:repotted(_, _))
  claim (made.next_check is none) == is_unknown and (made.next_watering is none) == is_unknown

  lemmas.evidence_ends_with_the_latest(home.pots[at].entries, made.study.evidence)
  lemmas.dates_are_in_order(made)
}

// A trip's plan

// The owner isn't told to water a pot as she leaves, if its latest entry is of that day and says
// that it was wet or was watered.
pub proof fn a_wet_pot_is_not_watered_for_a_trip(
  home: Diary,
  at: Size,
  latest: Entry,
  dates: Trip,
  today: Day,
) {
  require at < home.pots.size and home.pots[at].entries.last() == latest
  require forecasts(home) returns _ and latest.day == dates.leaves
  require latest.event is :checked(:wet, _) | :checked(_, true) | :watered

  spec made = forecasts(home)[at]
  claim not trip.care_for(made, dates, today).water_first

  lemmas.evidence_ends_with_the_latest(home.pots[at].entries, made.study.evidence)
}

// Nor is she told to water one that was watered that day, unless it has since been found dry or
// repotted.
pub proof fn no_pot_is_watered_twice_for_a_trip(
  home: Diary,
  at: Size,
  watering: Size,
  dates: Trip,
  today: Day,
) {
  require at < home.pots.size and forecasts(home) returns _
  require lemmas.is_freshly_watered(home.pots[at].entries, watering, dates.leaves)
  claim not trip.plan_for(forecasts(home), dates, today)[at].water_first

  if not forecast.has_future_entry(home.pots[at], dates.leaves) {
    lemmas.evidence_has_a_fresh_watering(home.pots[at].entries, watering, dates.leaves)
  }
}

// A pot that's due for water when the owner leaves is watered as she goes. So is one that wouldn't
// last the trip and was last found damp or dry, unless it's to be watered on an earlier day, or
// was found damp on the day of its watering.
pub proof fn a_thirsty_pot_is_watered_for_a_trip(home: Diary, at: Size, dates: Trip, today: Day) {
  require at < home.pots.size and forecasts(home) returns _ and today <= dates.leaves

  spec made = forecasts(home)[at]
  spec due = made.next_watering else today
  claim if trip.soil_on(dates.leaves, made, today).due <= dates.leaves {
    trip.care_for(made, dates, today).water_first
  }

  claim if dates.leaves <= max(due, today) < dates.returns
      and home.pots[at].entries.last() is some(latest)
      and latest.event is :checked(feel, false)
      and (feel == :dry or (feel == :damp and made.study.evidence.watered != latest.day)) {
    trip.care_for(made, dates, today).water_first
  }

  lemmas.evidence_ends_with_the_latest(home.pots[at].entries, made.study.evidence)
}

// Once the owner has left, the plan is the same on any later day, whatever has become of the pots.
// The diary's own claim is that no entry or edit changes its trip.
pub proof fn a_plan_stays_once_she_has_left(home: Diary, changed: Diary, today: Day, later: Day) {
  require home.trip is some(dates) and dates.leaves < today <= later
  require away.settled(home, today) returns _ and forecasts(home) returns _
  require changed.trip == away.settled(home, today).trip and forecasts(changed) returns _

  claim away.settled(home, today).trip is some(was)
    and away.settled(changed, later).trip is some(now)
    and away.plan_on(later, now, forecasts(changed)) == away.plan_on(today, was, forecasts(home))
}

// Coming home

// A check that's untimed because of a trip changes no pot's range, in either season.
pub proof fn a_marked_check_changes_no_range(
  before: Diary,
  after: Diary,
  felt: Size,
  check: Entry,
  other: Size,
) {
  require diary.gains_entry(before, after, felt, check)
  require check.event is :checked(_, _) and check.is_after_trip
  require forecasts(before) returns _ and forecasts(after) returns _
  require other < before.pots.size

  spec from = forecasts(before)[other]
  spec to = forecasts(after)[other]
  claim from.estimate == to.estimate

  a_marked_check_is_no_clue(before.pots[felt], after.pots[felt], check)
  the_same_clues_give_the_same_range(before, after, other)
}

// Recording a trip's waterings changes no pot's range, in either season.
pub proof fn recorded_waterings_change_no_range(before: Diary, after: Diary, other: Size) {
  require welcome.gains_only_waterings(before, after) and other < before.pots.size
  require forecasts(before) returns _ and forecasts(after) returns _

  spec from = forecasts(before)[other]
  spec to = forecasts(after)[other]
  claim from.estimate == to.estimate

  prove every at in 0..before.pots.size { has_the_same_clues(before.pots[at], after.pots[at]) } by {
    waterings_are_no_clues(after.pots[at].entries, before.pots[at].entries.size)
  }

  the_same_clues_give_the_same_range(before, after, other)
}

// Undo

// Undo puts every pot back as it was. For a repotting, that's provided that it names the container
// that the plant was in. A claim can't edit a diary, so this is a function, but nothing calls it.
pub fn undo_restores_the_pots(
  home: Diary,
  pot_id: Int,
  day: Day,
  events: [Event],
  away_since: Day?,
  today: Day,
) -> Bool {
  proved require home.pot_position(pot_id) is some(at) and every event in events {
    if event is :repotted(from, _) { from == home.pots[at].planting.container }
  }

  claim if succeeds { result }

  var changed = copy home
  added = entering.record(edit changed, pot_id, day, events, away_since, today)
  entering.undo(edit changed, pot_id, added)
  changed.pots == home.pots
}
