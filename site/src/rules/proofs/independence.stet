// The steps behind the promises that old soil, marked or repeated checks, a trip's waterings and
// other families make no difference to a forecast.
part of promises

// Each study is the same on both shelves, unless it's of another family than the borrower's.
spec fn has_same_relatives(borrower: Study, shelf: [Study], changed: [Study]) -> Bool {
  family = borrower.planting.kind.family
  shelf.size == changed.size and every at in 0..shelf.size {
    shelf[at] == changed[at]
      or (shelf[at].planting.kind.family != family and changed[at].planting.kind.family != family)
  }
}

// Old soil

proof fn gather_forgets_old_soil(entries: [Entry], repotting: Size) {
  require entries.get(repotting)?.event is some(:repotted(_, _))
  require entries.size <= lemmas.max_list_size
  claim gather(entries) == gather(entries[repotting + 1..])

  if repotting + 1 < entries.size {
    gather_forgets_old_soil(entries[..entries.size - 1], repotting)
  }
}

proof fn a_study_forgets_old_soil(pot: Pot, trimmed: Pot, repotting: Size, hemisphere: Hemisphere) {
  require pot.entries.get(repotting)?.event is some(:repotted(_, _))
  require trimmed.entries == pot.entries[repotting + 1..]
  require trimmed.id == pot.id and trimmed.planting == pot.planting
  claim estimate.study_of(pot, hemisphere) == estimate.study_of(trimmed, hemisphere)

  gather_forgets_old_soil(pot.entries, repotting)
}

proof fn old_soil_leaves_the_shelf_alone(home: Diary, trimmed: Diary, at: Size, repotting: Size) {
  require differs_only_in_entries(home, trimmed, at)
  require home.pots[at].entries.get(repotting)?.event is some(:repotted(_, _))
  require trimmed.pots[at].entries == home.pots[at].entries[repotting + 1..]
  require studies(home) returns _ and studies(trimmed) returns _
  claim studies(home) == studies(trimmed)

  a_study_forgets_old_soil(home.pots[at], trimmed.pots[at], repotting, home.hemisphere)
}

// The same clues. Each promise that no range changes shows that its entries are no clues, and ends
// with this step.

spec fn has_the_same_clues(from: Pot, to: Pot) -> Bool {
  to.id == from.id
    and to.room_id == from.room_id
    and to.planting == from.planting
    and gather(to.entries).clues == gather(from.entries).clues
}

proof fn the_same_clues_give_the_same_range(before: Diary, after: Diary, other: Size) {
  require after.rooms == before.rooms and after.hemisphere == before.hemisphere
  require after.pots.size == before.pots.size and other < before.pots.size
  require every at in 0..before.pots.size { has_the_same_clues(before.pots[at], after.pots[at]) }
  require forecasts(before) returns _ and forecasts(after) returns _

  spec from = forecasts(before)[other]
  spec to = forecasts(after)[other]
  claim from.estimate == to.estimate

  // Neither range is shorter than the other.
  lemmas.forecast_is_no_shorter(before, after, other, studies(before), studies(after), from, to)
  lemmas.forecast_is_no_shorter(after, before, other, studies(after), studies(before), to, from)
}

// Marked checks

proof fn a_marked_check_is_no_clue(from: Pot, to: Pot, check: Entry) {
  require check.event is :checked(_, _) and check.is_after_trip
  require to.entries == from.entries + [check]
  claim gather(to.entries).clues == gather(from.entries).clues

  lemmas.gather_one_more(to.entries)
}

// Repeated checks

proof fn a_repeated_check_is_no_clue(from: Pot, to: Pot, check: Entry) {
  require check.event is :checked(:wet | :damp, _) and to.entries == from.entries + [check]
  require lemmas.has_check_on(from.entries, check.day)
  claim gather(to.entries).clues == gather(from.entries).clues

  prove from.entries.last()?.day == check.day

  lemmas.gather_one_more(from.entries)
}

// The next entry is of a later day, so it leaves no trace of the check at this position.
proof fn gather_forgets_a_repeated_check(entries: [Entry], at: Size) {
  require 0 < at < entries.size - 1 and entries.size <= lemmas.max_list_size
  require entries[at].event is :checked(:wet | :damp, false) and not entries[at].is_after_trip
  require entries[at - 1].day == entries[at].day < entries[at + 1].day
  require entries[at - 1].climate == entries[at].climate
  claim gather(entries) == gather(entries[..at] + entries[at + 1..])

  lemmas.gather_one_more(entries)
  lemmas.gather_one_more(entries[..at] + entries[at + 1..])
  if at + 2 < entries.size {
    gather_forgets_a_repeated_check(entries[..entries.size - 1], at)
  } else {
    lemmas.gather_one_more(entries[..at + 1])
    lemmas.gather_one_more(entries[..at])
  }
}

proof fn a_repeated_forgotten_check_is_no_clue(from: Pot, to: Pot, check: Insertion) {
  require pot.gains_insertion(from, to, check) and pot.is_in_its_place(check)
  require check.entry().event is :checked(:wet | :damp, false) and not check.entry().is_after_trip
  require lemmas.has_check_on(from.entries, check.entry().day)
  claim gather(to.entries).clues == gather(from.entries).clues

  gather_forgets_a_repeated_check(to.entries, check.at)
}

// A trip's waterings

proof fn waterings_are_no_clues(entries: [Entry], kept: Size) {
  require kept <= entries.size <= lemmas.max_list_size
  require every at in kept..entries.size { entries[at].event == :watered }
  claim gather(entries).clues == gather(entries[..kept]).clues

  if kept < entries.size {
    lemmas.gather_one_more(entries)
    waterings_are_no_clues(entries[..entries.size - 1], kept)
  }
}

// Other families

proof fn an_entry_changes_one_study(
  before: Diary,
  after: Diary,
  felt: Size,
  entry: Entry,
  other: Size,
) {
  require diary.gains_entry(before, after, felt, entry) and other < before.pots.size
  require before.pots[other].planting.kind.family != before.pots[felt].planting.kind.family
  require studies(before) returns _ and studies(after) returns _
  claim studies(before)[other] == studies(after)[other]
  claim has_same_relatives(studies(before)[other], studies(before), studies(after))
}

// From studies to a forecast

proof fn hours_are_the_same(
  study: Study,
  season: Season,
  climate: Climate,
  shelf: [Study],
  changed: [Study],
) {
  require has_same_relatives(study, shelf, changed)
  claim estimate.hours_in(study, season, climate, shelf)
    == estimate.hours_in(study, season, climate, changed)

  lemmas.loans_add_up_alike(study, study, season, shelf, changed)
  prove estimate.first_guess(study, season, shelf) == estimate.first_guess(study, season, changed)
}

proof fn forecast_is_the_same(
  before: Diary,
  after: Diary,
  at: Size,
  shelf: [Study],
  changed: [Study],
  from: Forecast,
  to: Forecast,
) {
  require is_forecast_of(from, before, at, shelf) and is_forecast_of(to, after, at, changed)
  require after.hemisphere == before.hemisphere and to.room.climate == from.room.climate
  require shelf[at] == changed[at] and has_same_relatives(shelf[at], shelf, changed)
  claim from.study == to.study and from.estimate == to.estimate
  claim from.next_check == to.next_check and from.next_watering == to.next_watering

  hours_are_the_same(shelf[at], :summer, from.room.climate, shelf, changed)
  hours_are_the_same(shelf[at], :winter, from.room.climate, shelf, changed)
}
