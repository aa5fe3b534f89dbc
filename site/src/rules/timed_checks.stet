// The rule that a pot learns from its own checks. None of this is ever run.
import ./diary { Diary }
import ./estimate { Hours, Study, first_guess, hours_in }
import ./evidence { Clue, gather }
import ./forecast { Forecast, forecasts, is_forecast_of, studies }
import ./guide { Climate, GuideHours }
import ./proofs/lemmas { gather_one_more }
import ./narrowing { Bounds, Limit, Scale, as_expected, narrow }
import ./pot { Entry, Pot }
import ./seasons { Hemisphere, Season }

part proofs/moving_ranges

// A check that's timed from a watering moves its pot's range for that season toward what was felt.
pub proof fn a_pot_learns_from_its_own_checks(
  before: Diary,
  after: Diary,
  felt: Size,
  watering: Size,
  check: Entry,
) {
  require diary.gains_entry(before, after, felt, check)
  require is_timed(before.pots[felt].entries, watering, check)
  require forecasts(before) returns _ and forecasts(after) returns _

  spec from = forecasts(before)[felt]
  spec to = forecasts(after)[felt]
  spec seen = hours_seen(from, check, before.pots[felt].entries[watering].day)
  claim if check.event is :checked(:wet | :damp, _) { is_lengthened(from, to, check, seen) }
  claim if check.event is :checked(:dry, _) { is_shortened(from, to, check, seen) }

  a_timed_check_moves_the_range(before, after, felt, watering, check, from, to)
}

// No range goes past six times the guide's.
spec fn is_lengthened(from: Forecast, to: Forecast, check: Entry, seen: Int) -> Bool {
  (was, now) = (range_for(from, check), range_for(to, check))
  target = min(seen, 6 * guide_hours(from, check))
  rises_toward(was.least, now.least, target) and rises_toward(was.most, now.most, target)
}

// A drying of its own also makes a pot borrow less. So if borrowing had shortened an end of its
// range, that end falls from where it would have been without any.
spec fn is_shortened(from: Forecast, to: Forecast, check: Entry, seen: Int) -> Bool {
  (was, now) = (range_for(from, check), range_for(to, check))
  season = seasons.season_of(check.day, from.estimate.hemisphere)
  alone = hours_in(from.study, season, from.room.climate, [])
  falls_toward(max(was.least, alone.least), now.least, seen)
    and falls_toward(max(was.most, alone.most), now.most, seen)
}

spec fn range_for(made: Forecast, check: Entry) -> Hours {
  match seasons.season_of(check.day, made.estimate.hemisphere) {
    :summer => made.estimate.summer
    :winter => made.estimate.winter
  }
}

// What the guide expects at the height of the check's season.
spec fn guide_hours(made: Forecast, check: Entry) -> Int {
  made.pot.planting.hours_in(
    seasons.season_of(check.day, made.estimate.hemisphere),
    made.room.climate,
  )
}

// The hours from the watering to the check, scaled from the check's date to the height of its
// season.
spec fn hours_seen(made: Forecast, check: Entry, watered: Int) -> Int {
  share = seasons.summer_share(check.day, made.estimate.hemisphere)
  (check.day - watered) * 24 * guide_hours(made, check)
    / made.pot.planting.hours_at(share, check.climate)
}

// The check comes on a later day than the watering at this position, and in the same climate. Any
// entries between them are checks in that climate too, which found the soil moist and left it. None
// of these checks is marked as after a trip. Unless it found the soil dry, it's the day's first.
spec fn is_timed(entries: [Entry], watering: Size, check: Entry) -> Bool {
  watering < entries.size
    and entries[watering].event is :watered | :checked(_, true)
    and entries[watering].day < check.day
    and entries[watering].climate == check.climate
    and not check.is_after_trip
    and (check.event is :checked(:dry, _) or not lemmas.has_check_on(entries, check.day))
    and every at in watering + 1..entries.size {
      entries[at].event is :checked(:wet | :damp, false)
        and entries[at].climate == check.climate
        and not entries[at].is_after_trip
    }
}

// An end of a range that's below the hours seen goes at least two thirds of the way to them, or
// else grows by half. Rounding may take back 3 hours of that.
spec fn rises_toward(from: Int, to: Int, seen: Int) -> Bool {
  to >= max(from, min((from + 2 * seen) / 3, from * 3 / 2) - 3)
}

// An end that's above them goes at least two thirds of the way, or else is halved, to within an
// hour.
spec fn falls_toward(from: Int, to: Int, seen: Int) -> Bool {
  to <= min(from, max((from + 2 * seen) / 3, from / 2) + 1)
}
