// What one press of a button adds to a pot's entries, whatever its date, and how that's undone.
import ./diary { Diary }
import ./forecast { Forecast, forecasts }
import ./marks
import ./pot { Entry, Event, Insertion, Mark }
import ./seasons { Day }

pub type Added = at_end(List<Entry>) | forgotten(Insertion)

// A forgotten watering changes how the checks after it are timed. So a check that came with one
// could break a rule that always holds at the end of a diary.
pub type Clash = wet_soil_hastens(name: Text) | marked_check_moves_a_range

// A press has at most one check among its events. `away_since` is as for marks.for_check.
pub fn record(
  edit home: Diary,
  pot_id: Int,
  day: Day,
  events: [Event],
  away_since: Day?,
  today: Day,
) -> Added {
  claim if fails { identical(home, old home) }

  // A pot with an entry in the future takes no new one, and a repotting only goes at the end.
  spec is_earlier = old home.has_entry_after(pot_id, day)
  claim if day <= today and old home.has_entry_after(pot_id, today) and events.size > 0 { fails }
  claim if is_earlier and events.any(it => it is :repotted(_, _)) { fails }

  claim if succeeds {
    match result {
      :at_end(written) => written.map(it => it.event) == events
        and written.all(it => it.day == day)
        and if old home.pot_position(pot_id) is some(at) {
          diary.gains_entries(old home, home, at, written)
        }
      :forgotten(made) => [made.entry().event] == events
        and made.entry().day == day
        and diary.gains_insertion(old home, home, pot_id, made)
        and pot.is_in_its_place(made)
        and keeps_the_rules(made.entry(), forecasts(old home), forecasts(home))
    }
  }

  // A check is marked just if that's due, and no other entry is.
  claim if succeeds and old home.pot_position(pot_id) is some(at) {
    match result {
      :at_end(written) => every it in written {
        is_due = marks.is_due_at_the_end(old home, (old home.pots)[at], day, away_since)
        it.is_after_trip == (it.event is :checked(_, _) and is_due)
      }
      :forgotten(made) => made.entry().is_after_trip
        == (events is [:checked(_, _)] and marks.is_due_if_forgotten(old home, pot_id, made))
    }
  }

  // No check is timed across a trip that the pot has had no entry since.
  claim if succeeds and result is :at_end(written) and away_since is some(left) and left < day {
    written.all(it => it.is_after_trip == (it.event is :checked(_, _)))
  }

  // No new check is timed across a watering in a trip's plan.
  claim if succeeds and events is [:checked(_, _)] and marks.crosses_a_plan(old home, pot_id, day) {
    match result {
      :at_end(written) => written.all(it => it.is_after_trip)
      :forgotten(made) => made.entry().is_after_trip
    }
  }

  // Nothing else is refused, unless it's a forgotten check that's wet or could be marked.
  claim if old home.accepts(pot_id, day) { succeeds and result is :at_end(_) }
  claim if is_earlier and not old home.has_entry_after(pot_id, today) {
    could_be_marked = marks.crosses_a_plan(old home, pot_id, day)
      or (old home.pots).any(it => it.id == pot_id and it.entries.any(entry => entry.is_after_trip))
    if events == [:watered] or (events is [:checked(:damp | :dry, _)] and not could_be_marked) {
      succeeds
    }
  }

  has_a_check = events.any(it => it is :checked(_, _))
  mark: Mark = if has_a_check { marks.for_check(home, pot_id, day, away_since) } else { :unmarked }
  if events is [event]
      and event is not :repotted(_, _)
      and home.has_entry_after(pot_id, day)
      and not home.has_entry_after(pot_id, today) {
    var next = copy home
    made = next.insert(pot_id, day, event, mark)
    refuse_any_clash(made.entry(), forecasts(home), forecasts(next))
    home = next
    return :forgotten(made)
  }

  :at_end(home.record_all(pot_id, day, events, mark: mark))
}

// Finding the soil still wet brings no pot's next watering forward, and a check that's untimed
// because of a trip changes no pot's range.
spec fn keeps_the_rules(entry: Entry, before: [Forecast], after: [Forecast]) -> Bool {
  before.size == after.size and every at in 0..before.size {
    (if entry.event is :checked(:wet, _) and before[at].next_watering is some(due) {
      after[at].next_watering is some(day) and day >= due
    }) and if entry.is_after_trip { after[at].estimate == before[at].estimate }
  }
}

fn refuse_any_clash(entry: Entry, before: [Forecast], after: [Forecast]) {
  require before.size == after.size
  claim succeeds == keeps_the_rules(entry, before, after)

  for at, was in before {
    now = after[at]
    is_sooner = was.next_watering is some(due) and (now.next_watering else -1) < due
    if entry.event is :checked(:wet, _) and is_sooner { fail Clash.wet_soil_hastens(was.pot.name) }
    if entry.is_after_trip and now.estimate != was.estimate {
      fail Clash.marked_check_moves_a_range
    }
  }
}

pub fn undo(edit home: Diary, pot_id: Int, added: Added) {
  match added {
    :at_end(written) => home.undo(pot_id, written)
    :forgotten(made) => home.undo_insertion(pot_id, made)
  }
}
