// When a check is marked “not timed: after a trip”, and when a pot's panel has the reminder. Both
// are for a pot that may have had a watering, during a trip, that isn't in its diary.
//
// A new check's mark is decided here alone, and entering.stet has the diary store it. A mark is
// never taken away, and Pot.erase passes it on to the checks that a deletion brings next to it.
import ./diary { Diary, Trip }
import ./evidence
import ./forecast { Forecast }
import ./pot { Insertion, Mark, Pot }
import ./seasons { Day }

// The mark for a new check on this day. `away_since` is what the function of that name gave for the
// forecast on the screen. It's passed in so that a check goes by the reminder that was shown, and
// needn't wait for the forecasts to be worked out again.
pub fn for_check(home: Diary, pot_id: Int, day: Day, away_since: Day?) -> Mark {
  at = home.pot_position(pot_id) else return :unmarked
  is_marked = is_under_the_reminder(home.pots[at], day, away_since)
    or crosses_a_plan(home, pot_id, day)
    or follows_a_mark(home.pots[at], day)
    or precedes_a_mark(home.pots[at], day)
  if is_marked { :after_trip } else { :unmarked }
}

// The reminder

// Whether the pot's panel asks for a trip's last watering to be recorded before any check.
pub fn has_reminder(forecast: Forecast, home: Diary, today: Day) -> Bool {
  // It does just if it may lack one, or a check today would be the first to be marked.
  spec since = away_since(forecast, home, today)
  spec is_in_a_run = forecast.pot.entries.last() is some(it) and it.passes_on_a_mark()
  spec is_first_mark = not is_in_a_run
    and not forecast.pot.entries.any(it => it.day > today)
    and is_due_at_the_end(home, forecast.pot, today, since)
  claim result == (since is not none or is_first_mark)

  if away_since(forecast, home, today) is not none { return true }
  if forecast.pot.has_entry_after(today) or follows_a_mark(forecast.pot, today) { return false }
  crosses_a_plan(home, forecast.pot.id, today)
}

// If the pot may lack a watering from any trip, this is the earliest such trip's day of leaving.
pub fn away_since(forecast: Forecast, home: Diary, today: Day) -> Day? {
  claim every it in home.trips() {
    if may_lack_a_watering(forecast, it, today) { result is some(left) and left <= it.leaves }
  }

  claim if result is some(left) {
    any it in home.trips() {
      it.leaves == left and may_lack_a_watering(forecast, it, today)
    }
  }

  home.trips().filter(it => may_lack_a_watering(forecast, it, today)).map(it => it.leaves).min()
}

// The pot fell due before the return or had a visit, and nothing has been recorded since the day of
// leaving. If it was watered meanwhile, a check would be timed from the wrong day.
fn may_lack_a_watering(forecast: Forecast, trip: Trip, today: Day) -> Bool {
  spec had_a_visit = any it in trip.plan.cares() {
    it.pot_id == forecast.pot.id and it.visits.size > 0
  }

  claim if today >= trip.returns
      and had_a_visit
      and forecast.pot.entries.all(it => it.day <= trip.leaves) {
    result
  }

  claim if result {
    today >= trip.returns and forecast.pot.entries.all(it => it.day <= trip.leaves)
  }

  fell_due = forecast.next_watering is some(due) and due < trip.returns
  today >= trip.returns
    and not forecast.pot.has_entry_after(trip.leaves)
    and (fell_due
      or trip.plan.cares().any(it => it.pot_id == forecast.pot.id and not it.visits.is_empty()))
}

// The reminder is about the pot's next entry, so it marks no forgotten check.
fn is_under_the_reminder(pot: Pot, day: Day, away_since: Day?) -> Bool {
  away_since is some(left) and day > left and not pot.has_entry_after(day)
}

// A trip's plan

// Whether a new check on this day would be timed across a watering in a trip's plan.
pub fn crosses_a_plan(home: Diary, pot_id: Int, day: Day) -> Bool {
  claim never panics
  claim terminates

  // Every kept trip counts, including one that's under way.
  claim if home.pot_position(pot_id) is some(position)
      and evidence.timed_from(home.pots[position].entries, day) is some(watered) {
    result == any it in home.trips() {
      waters_between(it, home.pots[position], watered, day, home.trips())
    }
  }

  at = home.pot_position(pot_id) else return false
  from = evidence.timed_from(home.pots[at].entries, day) else return false
  trips = home.trips()
  trips.any(it => waters_between(it, home.pots[at], from, day, trips))
}

// Whether the trip's plan waters the pot between a watering and a check, for all that's known.
fn waters_between(trip: Trip, pot: Pot, watered: Day, checked: Day, all: [Trip]) -> Bool {
  claim result == any day in trip.leaves..trip.returns {
    watered < day < checked
      and trip.waters(pot.id, day)
      and (day == trip.leaves or not pot.was_left_on(day))
      and not is_answered_for(all, pot.id, day, watered)
  }

  for day in max(watered + 1, trip.leaves)..min(checked, trip.returns) {
    if not trip.waters(pot.id, day) or trip.is_unmade_visit(pot, day) { continue }
    if not is_answered_for(all, pot.id, day, watered) { return true }
  }

  false
}

// An answered list is believed, for a check that's timed from after its day of leaving. A trip that
// was extended has the same watering in two plans, and an answer to either list will do.
fn is_answered_for(trips: [Trip], pot_id: Int, planned: Day, timed_from: Day) -> Bool {
  trips.any(it => it.is_answered and it.leaves < timed_from and it.waters(pot_id, planned))
}

// The entries on either side. A new check goes after any others of its own day.

fn follows_a_mark(pot: Pot, day: Day) -> Bool {
  pot.entries[..pot.place_for(day)].last() is some(previous) and previous.passes_on_a_mark()
}

fn precedes_a_mark(pot: Pot, day: Day) -> Bool {
  pot.entries.get(pot.place_for(day)) is some(next)
    and next.event is :checked(_, _)
    and next.is_after_trip
}

// What entering.stet claims about the marks of the entries that it adds

// Whether a check that goes after all of the pot's entries has to be marked.
pub spec fn is_due_at_the_end(home: Diary, pot: Pot, day: Day, away_since: Day?) -> Bool {
  (away_since is some(left) and day > left)
    or (pot.entries.last() is some(it) and it.is_after_trip and it.event is :checked(_, false))
    or crosses_a_plan(home, pot.id, day)
}

// Whether a forgotten check has to be marked, given the diary before it was added.
pub spec fn is_due_if_forgotten(home: Diary, pot_id: Int, made: Insertion) -> Bool {
  (earlier, later) = (made.entries[..made.at], made.entries[made.at + 1..])
  (later.first() is some(next) and next.is_after_trip and next.event is :checked(_, _))
    or (earlier.last() is some(it) and it.is_after_trip and it.event is :checked(_, false))
    or crosses_a_plan(home, pot_id, made.entry().day)
}
