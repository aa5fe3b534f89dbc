// The steps behind the rule that a timed check moves its range. They follow the check through each
// stage of a forecast.
part of timed_checks

// From entries to a limit

proof fn a_drying_is_followed(entries: [Entry], watering: Size, check: Entry) {
  require is_timed(entries, watering, check) and entries.size <= lemmas.max_list_size
  claim gather(entries).watered == entries[watering].day
  claim gather(entries).drying_in == check.climate
  claim if gather(entries).checked is some(felt) { lemmas.has_check_on(entries, felt.day) }

  gather_one_more(entries)
  if watering + 1 < entries.size {
    a_drying_is_followed(entries[..entries.size - 1], watering, check)
  }
}

spec fn is_clue_of(clue: Clue, check: Entry, watered: Int) -> Bool {
  clue.day == check.day
    and clue.days_after == check.day - watered
    and clue.climate == check.climate
    and check.event is :checked(feel, _)
    and clue.feel == feel
}

proof fn a_timed_check_is_a_clue(from: Pot, to: Pot, watering: Size, check: Entry, clue: Clue) {
  require is_timed(from.entries, watering, check) and to.entries == from.entries + [check]
  require is_clue_of(clue, check, from.entries[watering].day)
  claim gather(to.entries).clues == gather(from.entries).clues + [clue]

  a_drying_is_followed(from.entries, watering, check)
  gather_one_more(to.entries)
}

// The study has one more limit in this season, and the same findings in the other.
spec fn gains_limit(from: Study, to: Study, season: Season, limit: Limit) -> Bool {
  from.pot_id == to.pot_id
    and from.planting == to.planting
    and to.findings(season.opposite()) == from.findings(season.opposite())
    and to.findings(season).limits == from.findings(season).limits + [limit]
    and to.findings(season).dryings >= from.findings(season).dryings
}

proof fn a_clue_is_a_limit(from: Pot, to: Pot, clue: Clue, hemisphere: Hemisphere) {
  require gather(to.entries).clues == gather(from.entries).clues + [clue]
  require to.id == from.id and to.planting == from.planting
  claim gains_limit(
    estimate.study_of(from, hemisphere),
    estimate.study_of(to, hemisphere),
    seasons.season_of(clue.day, hemisphere),
    narrowing.limit_from(clue, from.planting, hemisphere),
  )
}

// From a limit to hours

// The limit is on the right side of the hours that were seen, give or take its rounding.
spec fn stands_for(limit: Limit, seen: Int, expected: Int) -> Bool {
  match limit {
    :at_least(floor) => expected * floor + expected >= min(seen, 6 * expected) * 1000
    :at_most(ceiling) => expected * ceiling <= (seen + 1) * 1000
  }
}

proof fn a_scale_stands_for_hours(
  days: seasons.Day,
  implied: Int,
  expected: GuideHours,
  on_day: GuideHours,
) {
  require days <= implied

  spec seen = days * 24 * expected / on_day
  claim expected * (implied * 24 * 1000 / on_day) + expected >= seen * 1000
  claim expected * (days * 24 * 1000 / on_day) <= (seen + 1) * 1000
}

proof fn a_limit_stands_for_its_clue(clue: Clue, check: Entry, watered: Int, made: Forecast) {
  require is_clue_of(clue, check, watered)

  spec limit = narrowing.limit_from(clue, made.pot.planting, made.estimate.hemisphere)
  claim stands_for(limit, hours_seen(made, check, watered), guide_hours(made, check))
  claim (limit is :at_most(_)) == (clue.feel == :dry)

  share = seasons.summer_share(check.day, made.estimate.hemisphere)
  a_scale_stands_for_hours(
    clue.days_after,
    narrowing.implied_days(clue.feel, clue.days_after),
    guide_hours(made, check),
    made.pot.planting.hours_at(share, check.climate),
  )
}

proof fn an_end_rises(end: Scale, moved: Scale, floor: Scale, expected: GuideHours, seen: Int) {
  require moved >= max(end, min((end + 2 * floor) / 3, end * 3 / 2 + 1))
  require stands_for(:at_least(floor), seen, expected)
  claim rises_toward(expected * end / 1000, expected * moved / 1000, min(seen, 6 * expected))

  prove 3 * (expected * moved) >= expected * end + 2 * (expected * floor) - 2 * expected
    or 2 * (expected * moved) >= 3 * (expected * end)
}

proof fn an_end_falls(end: Scale, moved: Scale, ceiling: Scale, expected: GuideHours, seen: Int) {
  require moved <= min(end, max((end + 2 * ceiling) / 3, end / 2))
  require stands_for(:at_most(ceiling), seen, expected)
  claim falls_toward(expected * end / 1000, expected * moved / 1000, seen)
}

proof fn a_floor_raises_hours(
  from: Study,
  to: Study,
  season: Season,
  climate: Climate,
  shelf: [Study],
  changed: [Study],
  floor: Scale,
  seen: Int,
) {
  require gains_limit(from, to, season, :at_least(floor))
  require first_guess(from, season, shelf) <= first_guess(to, season, changed)
  require stands_for(:at_least(floor), seen, from.planting.hours_in(season, climate))

  spec expected = from.planting.hours_in(season, climate)
  spec was = hours_in(from, season, climate, shelf)
  spec now = hours_in(to, season, climate, changed)
  claim rises_toward(was.least, now.least, min(seen, 6 * expected))
  claim rises_toward(was.most, now.most, min(seen, 6 * expected))

  (start, restart) = (
    Bounds.around(first_guess(from, season, shelf)),
    Bounds.around(first_guess(to, season, changed)),
  )
  (limits, more) = (from.findings(season).limits, to.findings(season).limits)
  lemmas.narrow_one_more(start, more)
  lemmas.narrowing_keeps_order(start, restart, more)
  an_end_rises(narrow(start, limits).low, narrow(restart, more).low, floor, expected, seen)
  an_end_rises(narrow(start, limits).high, narrow(restart, more).high, floor, expected, seen)
}

proof fn a_ceiling_lowers_hours(
  from: Study,
  to: Study,
  season: Season,
  climate: Climate,
  shelf: [Study],
  changed: [Study],
  ceiling: Scale,
  seen: Int,
) {
  require gains_limit(from, to, season, :at_most(ceiling))
  require first_guess(to, season, changed) <= first_guess(from, season, shelf)
  require stands_for(:at_most(ceiling), seen, from.planting.hours_in(season, climate))

  spec was = hours_in(from, season, climate, shelf)
  spec now = hours_in(to, season, climate, changed)
  claim falls_toward(was.least, now.least, seen) and falls_toward(was.most, now.most, seen)

  expected = from.planting.hours_in(season, climate)
  (start, restart) = (
    Bounds.around(first_guess(from, season, shelf)),
    Bounds.around(first_guess(to, season, changed)),
  )
  (limits, more) = (from.findings(season).limits, to.findings(season).limits)
  lemmas.narrow_one_more(start, more)
  lemmas.narrowing_keeps_order(restart, start, more)
  an_end_falls(narrow(start, limits).low, narrow(restart, more).low, ceiling, expected, seen)
  an_end_falls(narrow(start, limits).high, narrow(restart, more).high, ceiling, expected, seen)
}

// Borrowing

spec fn shelf_gains_limit(
  shelf: [Study],
  changed: [Study],
  at: Size,
  season: Season,
  limit: Limit,
) -> Bool {
  at < shelf.size
    and changed.size == shelf.size
    and gains_limit(shelf[at], changed[at], season, limit)
    and every other in 0..shelf.size { other == at or changed[other] == shelf[other] }
}

// A pot's own check leaves its loans for that season as they were, but they may count for less.
proof fn borrowing_only_fades(
  shelf: [Study],
  changed: [Study],
  at: Size,
  season: Season,
  limit: Limit,
) {
  require shelf_gains_limit(shelf, changed, at, season, limit)
  claim first_guess(changed[at], season, changed)
    <= max(first_guess(shelf[at], season, shelf), as_expected)

  (from, to) = (shelf[at], changed[at])
  lemmas.loans_add_up_alike(from, to, season, shelf, changed)
  an_average_fades(
    max(0, estimate.enough_dryings - from.findings(season).dryings),
    max(0, estimate.enough_dryings - to.findings(season).dryings),
    shelf.count(it => it.loan(from, season) is not none),
    shelf.sum(it => it.loan(from, season) else 0),
  )
}

proof fn an_average_fades(weight: Int, less: Int, lenders: Int, lent: Int) {
  require 0 <= less <= weight <= estimate.enough_dryings and lenders >= 0 and lent >= 0

  spec most = max((as_expected + weight * lent) / (1 + weight * lenders), as_expected)
  claim (as_expected + less * lent) / (1 + less * lenders) <= most
}

// The whole diary

proof fn a_timed_check_is_a_limit(
  before: Diary,
  after: Diary,
  felt: Size,
  watering: Size,
  check: Entry,
  clue: Clue,
) {
  require diary.gains_entry(before, after, felt, check)
    and is_timed(before.pots[felt].entries, watering, check)
  require is_clue_of(clue, check, before.pots[felt].entries[watering].day)
  require studies(before) returns _ and studies(after) returns _
  claim studies(before)[felt].planting == before.pots[felt].planting
  claim shelf_gains_limit(
    studies(before),
    studies(after),
    felt,
    seasons.season_of(check.day, before.hemisphere),
    narrowing.limit_from(clue, before.pots[felt].planting, before.hemisphere),
  )

  a_timed_check_is_a_clue(before.pots[felt], after.pots[felt], watering, check, clue)
  a_clue_is_a_limit(before.pots[felt], after.pots[felt], clue, before.hemisphere)
}

proof fn a_forecast_has_its_range(
  made: Forecast,
  home: Diary,
  at: Size,
  shelf: [Study],
  check: Entry,
) {
  require is_forecast_of(made, home, at, shelf)
  claim made.estimate.hemisphere == home.hemisphere
  claim range_for(made, check)
    == hours_in(shelf[at], seasons.season_of(check.day, home.hemisphere), made.room.climate, shelf)
}

proof fn a_timed_check_moves_the_range(
  before: Diary,
  after: Diary,
  felt: Size,
  watering: Size,
  check: Entry,
  from: Forecast,
  to: Forecast,
) {
  require diary.gains_entry(before, after, felt, check)
    and is_timed(before.pots[felt].entries, watering, check)
  require studies(before) returns _ and studies(after) returns _
  require is_forecast_of(from, before, felt, studies(before))
    and is_forecast_of(to, after, felt, studies(after))

  spec seen = hours_seen(from, check, before.pots[felt].entries[watering].day)
  claim if check.event is :checked(:wet | :damp, _) { is_lengthened(from, to, check, seen) }
  claim if check.event is :checked(:dry, _) { is_shortened(from, to, check, seen) }

  :checked(feel, _) = check.event else return
  (shelf, changed) = (studies(before), studies(after))
  watered = before.pots[felt].entries[watering].day
  clue = Clue { day: check.day, days_after: check.day - watered, feel, climate: check.climate }
  (season, climate) = (seasons.season_of(check.day, before.hemisphere), from.room.climate)
  a_timed_check_is_a_limit(before, after, felt, watering, check, clue)
  a_forecast_has_its_range(from, before, felt, shelf, check)
  a_forecast_has_its_range(to, after, felt, changed, check)
  a_limit_stands_for_its_clue(clue, check, watered, from)
  prove to.room.climate == climate
  prove from.study == shelf[felt]
    and guide_hours(from, check) == shelf[felt].planting.hours_in(season, climate)
  limit = narrowing.limit_from(clue, from.pot.planting, before.hemisphere)
  match limit {
    :at_least(floor) => {
      lemmas.a_moist_check_grows_the_shelf(before, after, felt, check)
      lemmas.first_guess_grows(shelf[felt], changed[felt], season, shelf, changed)
      a_floor_raises_hours(shelf[felt], changed[felt], season, climate, shelf, changed, floor, seen)
    }
    :at_most(ceiling) => {
      borrowing_only_fades(shelf, changed, felt, season, limit)
      lenders = if first_guess(shelf[felt], season, shelf) >= as_expected {
        shelf[..]
      } else {
        shelf[..0]
      }

      prove first_guess(shelf[felt], season, shelf[..0]) == as_expected
      a_ceiling_lowers_hours(
        shelf[felt],
        changed[felt],
        season,
        climate,
        lenders,
        changed,
        ceiling,
        seen,
      )
    }
  }
}
