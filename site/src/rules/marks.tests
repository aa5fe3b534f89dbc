import json
import ./away
import ./entering
import ./fixtures { Week, add, enter, entry_on, home_with, january, leave, plain }
import ./pot { Entry, Event }
import ./trip
import ./weekdays { Weekday }
import ./welcome

const wet = Event.checked(:wet, false)
const dry = Event.checked(:dry, true)

fn marks_in(home: Diary) -> List<Bool> { home.pots[0].entries.map(it => it.is_after_trip) }

test "a check on the day of leaving isn't marked, and a repotting ends the marks" {
  var (home, id) = home_with(:ivy, [])
  enter(edit home, id, [(0, :watered), (0, wet), (1, wet)], away_since: january)
  enter(edit home, id, [(20, wet), (20, :repotted(plain, plain)), (20, wet)])
  expect marks_in(home) == [false, false, true, true, false, false]
}

test "deleting the watering after a marked check marks the next checks for good" {
  var (home, id) = home_with(:ivy, [(0, :watered)])
  enter(edit home, id, [(20, wet), (20, :watered)], away_since: january)
  enter(edit home, id, [(25, wet), (25, dry), (25, wet)])
  for entry in home.pots[0].entries[1..3].reversed() { home.erase(id, entry) }
  expect marks_in(home) == [false, true, true, false]
}

fn marked_on(day: Int, event: Event) -> Entry {
  Entry { ..entry_on(day, event), is_after_trip: true }
}

// A diary whose one pot has just these entries, as an edited backup could.
fn restored_with(entries: List<Entry>) -> (Diary, Int) {
  (home, id) = home_with(:boston_fern, [])
  backup = json.encode(home).replace(`"entries":[]`, `"entries":` + json.encode(entries))
  (json.decode<Diary>(backup), id)
}

// Unlike entering.record, this refuses nothing.
fn insert_on(day: Day, event: Event, edit home: Diary, id: Int) -> Insertion {
  mark = for_check(home, id, day, none)
  home.insert(id, day, event, mark)
}

test "a forgotten check is marked just before a marked one, or if it follows on from one" {
  (previous, next, is_marked) = each(
    (entry_on(1, :watered), entry_on(3, wet), false),
    (entry_on(1, :watered), marked_on(3, wet), true),
    (entry_on(1, wet), marked_on(3, dry), true),
    (marked_on(1, wet), entry_on(3, :watered), true),
    (marked_on(1, dry), entry_on(3, wet), false),
    // Only an edited backup has these.
    (marked_on(1, wet), entry_on(3, wet), true),
    (entry_on(1, :watered), marked_on(3, :watered), false),
  )
  event = each(wet, dry, :watered)
  var (home, id) = restored_with([previous, next])
  made = insert_on(2, event, edit home, id)
  is_after_trip = is_marked and event != :watered
  expected = Entry { ..entry_on(2, event), id: made.entry().id, is_after_trip }
  expect home.pots[0].entries == [previous, expected, next]
  home.undo_insertion(id, made)
  expect home.pots[0].entries == [previous, next]
}

test "undoing a forgotten watering keeps a check that was added since, and passes it a mark" {
  var (home, id) = restored_with([marked_on(1, wet), entry_on(4, :watered)])
  watering = insert_on(2, :watered, edit home, id)
  check = insert_on(3, wet, edit home, id).entry()
  expect not check.is_after_trip
  home.undo_insertion(id, watering)
  expect home.pots[0].entries
    == [marked_on(1, wet), Entry { ..marked_on(3, wet), id: check.id }, entry_on(4, :watered)]
}

type Doing =
  | plan(notice: Week, days_away: Week, sitter_days: List<Weekday>)
  | come_back
  | forget
  | record(Event, days_ago: Week)
  | erase(entry: u8, is_undone: Bool)

type Doings = List<(Week, Doing)> where it.size <= 40

// A check is marked if one is among those before it, back to the last watering or repotting.
fn model_follows(entries: [pot.Entry], at: Size, marked: Set<Int>) -> Bool {
  start = entries[..at].find_last_where(it => it.event is not :checked(_, false)) else -1
  entries[at].event is :checked(_, _) and entries[start + 1..at].any(it => marked.has(it.id))
}

// Whether a plan waters this pot between the watering that a check would be timed from and its day.
fn model_crosses(home: Diary, felt: Pot, day: Day) -> Bool {
  var timed_from: Day? = none
  for entry in felt.entries.filter(it => it.day <= day) {
    if entry.event is :repotted(_, _) { timed_from = none }
    if entry.event is :watered | :checked(_, true) { timed_from = entry.day }
  }

  from = timed_from else return false
  var planned = List<Day>(), answered = List<Day>()
  for trip in home.trips() {
    care = trip.plan.cares().first_where(it => it.pot_id == felt.id) else continue
    var days = care.visits.filter(visit => {
      events = felt.entries.filter(it => it.day == visit).map(it => it.event)
      events.all(it => it is not :checked(_, false)) or events.any(it => it.is_watering())
    })

    if care.water_first { days.push(trip.leaves) }
    if trip.is_answered and from > trip.leaves {
      answered.append(days)
    } else {
      planned.append(days)
    }
  }

  planned.any(it => from < it < day and not answered.has(it))
}

test "the reminder and the marks agree with a plain model" (doings: Doings) {
  var (home, id) = home_with(:basil, [(0, :watered)])
  var today = january
  var trips: List<Trip> = [Trip { leaves: today + 1, returns: today + 7 }], marked = Set<Int>()
  away.plan_trip(edit home, trips[0], today)

  // These are the visits of each trip that she has left on.
  var visits = List<List<Day>>()
  for (days_later, doing) in doings {
    today += days_later
    basil = forecast.forecasts(home)[0]
    if trips.get(visits.size) is some(begun) and begun.leaves < today {
      visits.push(trip.care_for(basil, begun, begun.leaves).visits)
    }

    away.settle(edit home, today)
    entries = basil.pot.entries
    latest = entries.last()?.day else 0
    var missed = List<Trip>()
    for at, it in trips {
      if it.returns > today or latest > it.leaves { continue }
      fell_due = (basil.next_watering else today) < it.returns
      if fell_due or visits[at].any(day => day < it.returns) { missed.push(it) }
    }

    since = away_since(basil, home, today)
    expect (since is none) == missed.is_empty()
    is_in_a_run = entries.last() is some(it) and marked.has(it.id) and not it.event.is_watering()
    expect has_reminder(basil, home, today)
      == (not missed.is_empty() or (model_crosses(home, basil.pot, today) and not is_in_a_run))

    if doing is :plan(_, _, _) | :forget {
      trips.retain(it => it.returns <= today)
      visits.truncate(min(visits.size, trips.size))
    }

    match doing {
      :plan(notice, days_away, sitter_days) => {
        leaves = today + notice
        dates = Trip { leaves, returns: leaves + days_away + 1, sitter_days }
        trips.push(dates)
        away.plan_trip(edit home, dates, today)
      }
      :come_back => {
        for edit it in trips {
          if it.leaves < today < it.returns { it.returns = today }
        }

        away.come_back(edit home, today)
      }
      :forget => home.set_trip(none, today)
      :record(event, days_ago) => {
        day = max(latest, today - days_ago)
        is_after_trip = missed.any(it => it.leaves < day) or model_crosses(home, basil.pot, day)
        _ = entering.record(edit home, id, day, [event], since, today)
        written = home.pots[0].entries[entries.size]
        if event is :checked(_, _) and is_after_trip { _ = marked.add(written.id) }
      }
      :erase(pick, is_undone) => if entries.size > 0 {
        entry = entries[pick % entries.size]
        if is_undone { home.undo(id, [entry]) } else { home.erase(id, entry) }
      }
    }

    home = json.decode<Diary>(json.encode(home))
    kept = home.pots[0].entries
    for at, entry in kept {
      if model_follows(kept, at, marked) { _ = marked.add(entry.id) }
      expect entry.is_after_trip == marked.has(entry.id)
    }
  }
}

type Happening =
  // With no `days_ago`, it's dated on the pot's latest visit.
  | enter(is_fern: Bool, Event, days_ago: Week?)
  | plan(is_same_trip: Bool, days_away: Week)
  | come_back
  | answer(unticked: u8)

type Happenings = List<(Week, Happening)> where it.size <= 30

// Answers the oldest list. Each bit of `unticked` stands for one of its first waterings.
fn answer_a_list(edit home: Diary, unticked: u8, today: Day) {
  list = welcome.waiting(home, today).first() else return
  plan = trip.with_names(list.trip.plan.cares(), forecast.forecasts(home))
  var ticked = List<welcome.Watering>()
  for at, offer in welcome.offers_for(plan, list.trip).flat_map(it => it.offers) {
    if offer.obstacle is none and (unticked >> (at % 8)) & 1 == 0 { ticked.push(offer.watering) }
  }

  _ = welcome.answer(edit home, list, ticked, today)
}

test "a new check of any date is marked just if it crosses a plan or had a mark already" (
  happenings: Happenings,
) {
  var home = Diary(), today = january, leaves = january
  _ = add(edit home, :basil, [(0, :watered)])
  _ = add(edit home, :boston_fern, [(-6, :watered)])
  leave(edit home)
  for (days_later, happening) in happenings {
    today += days_later
    away.settle(edit home, today)
    match happening {
      :enter(is_fern, event, days_ago) => {
        made = forecast.forecasts(home)[if is_fern { 1 } else { 0 }]
        care = home.trip?.plan.cares().first_where(it => it.pot_id == made.pot.id)
        visit = care?.visits.last_where(it => it <= today) else today
        day = if days_ago is some(days) { today - days } else { visit }
        since = away_since(made, home, today)
        previous = made.pot.entries.last_where(it => it.day <= day)
        had_a_mark = (previous is some(it) and it.is_after_trip and it.event is :checked(_, false))
          or match made.pot.entries.first_where(it => it.day > day) {
            some(next) => next.is_after_trip
            none => since is some(left) and left < day
          }

        is_due_a_mark = had_a_mark or model_crosses(home, made.pot, day)
        added = entering.record(edit home, made.pot.id, day, [event], since, today) catch _ {
          expect made.pot.has_entry_after(day)
          expect event is :repotted(_, _) | :checked(:wet, true) or is_due_a_mark
          continue
        }

        is_marked = match added {
          :at_end(written) => written[0].is_after_trip
          :forgotten(among) => among.entry().is_after_trip
        }

        expect is_marked == (event is :checked(_, _) and is_due_a_mark)
      }
      :plan(is_same_trip, days_away) => {
        if not is_same_trip or today - leaves > 100 { leaves = today }
        away.plan_trip(edit home, Trip { leaves, returns: today + 2 * days_away + 1 }, today)
      }
      :come_back => away.come_back(edit home, today)
      :answer(unticked) => answer_a_list(edit home, unticked, today)
    }
  }
}
