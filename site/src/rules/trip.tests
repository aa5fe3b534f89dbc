import json
import ./away
import ./entering
import ./estimate { Estimate }
import ./fixtures { FewDays, Week, add, home_with, january, july, leave, roomy }
import ./guide { Planting }
import ./pot { Event }
import ./weekdays { Weekday }
import ./welcome

// The care for a fern that's expected to take 8 days. All days are counted from January 1.
fn fern_care(events: [(Int, Event)], today: Int, leaves: Int, returns: Int) -> (Bool, List<Int>) {
  (home, _) = home_with(:boston_fern, events)
  trip = Trip { leaves: january + leaves, returns: january + returns }
  care = care_for(forecast.forecasts(home)[0], trip, january + today)
  (care.water_first, care.visits.map(day => day - january))
}

test "a pot that's due on the day of return needs nothing" {
  expect fern_care([(0, :watered)], 1, 5, 8) == (false, [])
}

test "watering before leaving saves a sitter, for as long as that lasts" {
  expect fern_care([(0, :watered)], 1, 5, 9) == (true, [])
  expect fern_care([(0, :watered)], 1, 5, 13) == (true, [])
  expect fern_care([(0, :watered)], 1, 5, 14) == (true, [13])
  expect fern_care([(0, :watered)], 1, 5, 30) == (true, [13, 21, 29])
}

test "soil that's still wet is left to the sitter" {
  expect fern_care([(0, :watered)], 1, 3, 10) == (false, [8])
  expect fern_care([(0, :watered)], 1, 4, 10) == (true, [])
  expect fern_care([(0, :checked(:wet, false))], 0, 2, 6) == (false, [3])
}

test "a pot that has never been checked is taken to be dry" {
  expect fern_care([], 0, 0, 10) == (true, [8])
}

test "a trip with a mistyped year has only the year before it played out" {
  // That starts with a watering 366 days before leaving, however long ago the last one was.
  far = 2_800_000
  expect fern_care([(0, :watered)], 1, far, far + 20) == fern_care([], far - 366, far, far + 20)
}

test "once the trip has begun, it's too late to water first" {
  expect fern_care([(0, :watered)], 6, 5, 12) == (false, [8])
  expect fern_care([(0, :watered)], 10, 5, 20) == (false, [10, 18])
  expect fern_care([(0, :watered)], 25, 5, 20) == (false, [])
}

test "an overdue pot is watered on leaving, however much slower the season has become" {
  var home = Diary()
  id = add(edit home, :cactus, [], container: roomy, climate: :shady)

  // It's found wet all winter, and dry within days in summer.
  _ = home.record(id, january - 200, :watered)
  for day in january..january + 12 { _ = home.record(id, day, :checked(:wet, false)) }
  for round in 0..6 { _ = home.record(id, july + round * 4, :checked(:dry, true)) }

  (cactus, leaves) = (forecast.forecasts(home)[0], july + 150)
  expect cactus.need(leaves) == :likely_dry
  care = care_for(cactus, Trip { leaves, returns: leaves + 7 }, leaves)
  expect care.water_first and care.visits == []
}

test "watering a pot whenever it's due until the trip never changes its plan" (
  planting: Planting,
  first_entry: Event,
  start: u16,
  age: FewDays,
  notice: FewDays,
  days_away: FewDays,
) {
  var (home, id) =
    home_with(planting.kind, [(0, first_entry)], start: start, container: planting.container)
  planned_on = Int(start) + age
  trip = Trip { leaves: planned_on + notice, returns: planned_on + notice + days_away + 1 }
  planned = care_for(forecast.forecasts(home)[0], trip, planned_on)
  for today in planned_on..trip.leaves {
    due = forecast.forecasts(home)[0].next_watering else today
    if due <= today { _ = home.record(id, today, :watered) }
    care = care_for(forecast.forecasts(home)[0], trip, today + 1)
    expect (care.water_first, care.visits) == (planned.water_first, planned.visits)
  }
}

// The visits and dry stretches, found by walking through the trip a day at a time. The sitter
// waters unless the soil is wet, or another of her days would do by the time that it's due.
fn walk_through(
  start: Soil,
  first: Int,
  trip: Trip,
  estimate: Estimate,
) -> (List<Day>, List<(Int, Int)>) {
  var soil = copy start, visits = List<Day>(), dry = List<(Int, Int)>()
  for day in first..trip.returns {
    if soil.due >= trip.returns or not trip.has_sitter_on(day) { continue }
    var can_wait = soil.is_wet(day, estimate)
    for later in day + 1..=soil.due {
      if trip.has_sitter_on(later) and not soil.is_wet(later, estimate) { can_wait = true }
    }

    if can_wait { continue }
    if soil.due < day { dry.push((soil.due, day)) }
    visits.push(day)
    soil = Soil { watered: day, checked: none, due: schedule.dry_again(day, estimate) }
  }

  if soil.due < trip.returns { dry.push((soil.due, trip.returns)) }
  (visits, dry)
}

test "the visits and dry stretches agree with a walk through the trip" (
  planting: Planting,
  history: (Event, Event),
  start: u16,
  days: (Week, FewDays, FewDays, FewDays),
  sitter_days: List<Weekday>,
) {
  var (home, id) =
    home_with(planting.kind, [(0, history.0)], start: start, container: planting.container)
  latest = home.record(id, Int(start) + days.0, history.1).day
  (today, leaves) = (latest + days.1 / 4, latest + days.2 / 4)
  trip = Trip { leaves, returns: max(today, leaves) + days.3 + 1, sitter_days }
  made = forecast.forecasts(home)[0]
  care = care_for(made, trip, today)
  expect care.water_first
    == care_for(made, Trip { leaves, returns: trip.returns }, today).water_first

  soil = if care.water_first {
    watered_on(leaves, made.estimate)
  } else {
    soil_on(leaves, made, today)
  }

  expect (care.visits, care.dry.map(it => (Int(it.from), Int(it.until))))
    == walk_through(soil, max(today, leaves + 1), trip, made.estimate)
}

test "a damp check on the day of a watering changes no plan, whenever the trip is" (
  planting: Planting,
  start: u16,
  days: (Week, Week, FewDays),
  sitter_days: List<Weekday>,
) {
  var (home, id) =
    home_with(planting.kind, [(0, :watered)], start: start, container: planting.container)
  just_watered = forecast.forecasts(home)
  _ = home.record(id, start, :checked(:damp, false))
  (today, leaves) = (Int(start) + days.0, Int(start) + days.1)
  trip = Trip { leaves, returns: max(today, leaves) + days.2 + 1, sitter_days }
  felt = forecast.forecasts(home)
  expect plan_for(felt, trip, today) == plan_for(just_watered, trip, today)
  expect plan_again([], felt, trip, today) == plan_again([], just_watered, trip, today)
}

type Doing =
  | plan(notice: Week, days_away: Week, sitter_days: List<Weekday>)
  | come_back
  | forget
  | record(Event, days_ago: Week)
  | erase(entry: u8, is_undone: Bool)

type Doings = List<(Week, Doing)> where it.size <= 40

// A check is marked if one is among those before it, back to the last watering or repotting.
fn follows_a_mark(entries: [pot.Entry], at: Size, marked: Set<Int>) -> Bool {
  start = entries[..at].find_last_where(it => it.event is not :checked(_, false)) else -1
  entries[at].event is :checked(_, _) and entries[start + 1..at].any(it => marked.has(it.id))
}

// Whether a plan waters this pot between the watering that a check would be timed from and its day.
fn crosses_a_plan(home: Diary, felt: Pot, day: Day) -> Bool {
  var timed_from: Day? = none
  for entry in felt.entries.filter(it => it.day <= day) {
    if entry.event is :repotted(_, _) { timed_from = none }
    if entry.event is :watered | :checked(_, true) { timed_from = entry.day }
  }

  from = timed_from else return false
  var planned = List<Day>(), answered = List<Day>()
  for trip in home.trips() {
    care = trip.plan.cares().first_where(it => it.pot_id == felt.id) else continue
    var days = care.visits.filter(visit => {
      events = felt.entries.filter(it => it.day == visit).map(it => it.event)
      events.all(it => it is not :checked(_, false)) or events.any(it => it.is_watering())
    })

    if care.water_first { days.push(trip.leaves) }
    if trip.is_answered and from > trip.leaves {
      answered.append(days)
    } else {
      planned.append(days)
    }
  }

  planned.any(it => from < it < day and not answered.has(it))
}

test "the reminder and the marks agree with a plain model" (doings: Doings) {
  var (home, id) = home_with(:basil, [(0, :watered)])
  var today = january
  var trips: List<Trip> = [Trip { leaves: today + 1, returns: today + 7 }], marked = Set<Int>()
  away.plan_trip(edit home, trips[0], today)

  // These are the visits of each trip that she has left on.
  var visits = List<List<Day>>()
  for (days_later, doing) in doings {
    today += days_later
    basil = forecast.forecasts(home)[0]
    if trips.get(visits.size) is some(begun) and begun.leaves < today {
      visits.push(care_for(basil, begun, begun.leaves).visits)
    }

    away.settle(edit home, today)
    entries = basil.pot.entries
    latest = entries.last()?.day else 0
    var missed = List<Trip>()
    for at, it in trips {
      if it.returns > today or latest > it.leaves { continue }
      fell_due = (basil.next_watering else today) < it.returns
      if fell_due or visits[at].any(day => day < it.returns) { missed.push(it) }
    }

    since = away_since(basil, home, today)
    expect (since is none) == missed.is_empty()
    is_in_a_run = entries.last() is some(it) and marked.has(it.id) and not it.event.is_watering()
    expect has_reminder(basil, home, today)
      == (not missed.is_empty() or (crosses_a_plan(home, basil.pot, today) and not is_in_a_run))

    if doing is :plan(_, _, _) | :forget {
      trips.retain(it => it.returns <= today)
      visits.truncate(min(visits.size, trips.size))
    }

    match doing {
      :plan(notice, days_away, sitter_days) => {
        leaves = today + notice
        dates = Trip { leaves, returns: leaves + days_away + 1, sitter_days }
        trips.push(dates)
        away.plan_trip(edit home, dates, today)
      }
      :come_back => {
        for edit it in trips {
          if it.leaves < today < it.returns { it.returns = today }
        }

        away.come_back(edit home, today)
      }
      :forget => home.set_trip(none, today)
      :record(event, days_ago) => {
        day = max(latest, today - days_ago)
        is_after_trip = missed.any(it => it.leaves < day) or crosses_a_plan(home, basil.pot, day)
        written = home.record_all(id, day, [event], since)[0]
        if event is :checked(_, _) and is_after_trip { _ = marked.add(written.id) }
      }
      :erase(pick, is_undone) => if entries.size > 0 {
        entry = entries[pick % entries.size]
        if is_undone { home.undo(id, [entry]) } else { home.erase(id, entry) }
      }
    }

    home = json.decode<Diary>(json.encode(home))
    kept = home.pots[0].entries
    for at, entry in kept {
      if follows_a_mark(kept, at, marked) { _ = marked.add(entry.id) }
      expect entry.is_after_trip == marked.has(entry.id)
    }
  }
}

type Happening =
  // With no `days_ago`, it's dated on the pot's latest visit.
  | enter(is_fern: Bool, Event, days_ago: Week?)
  | plan(is_same_trip: Bool, days_away: Week)
  | come_back
  | answer(unticked: u8)

type Happenings = List<(Week, Happening)> where it.size <= 30

// Answers the oldest list. Each bit of `unticked` stands for one of its first waterings.
fn answer_a_list(edit home: Diary, unticked: u8, today: Day) {
  list = welcome.waiting(home, today).first() else return
  plan = with_names(list.trip.plan.cares(), forecast.forecasts(home))
  var ticked = List<welcome.Watering>()
  for at, offer in welcome.offers_for(plan, list.trip).flat_map(it => it.offers) {
    if offer.obstacle is none and (unticked >> (at % 8)) & 1 == 0 { ticked.push(offer.watering) }
  }

  _ = welcome.answer(edit home, list, ticked, today)
}

test "a new check of any date is marked just if it crosses a plan or had a mark already" (
  happenings: Happenings,
) {
  var home = Diary(), today = january, leaves = january
  _ = add(edit home, :basil, [(0, :watered)])
  _ = add(edit home, :boston_fern, [(-6, :watered)])
  leave(edit home)
  for (days_later, happening) in happenings {
    today += days_later
    away.settle(edit home, today)
    match happening {
      :enter(is_fern, event, days_ago) => {
        made = forecast.forecasts(home)[if is_fern { 1 } else { 0 }]
        care = home.trip?.plan.cares().first_where(it => it.pot_id == made.pot.id)
        visit = care?.visits.last_where(it => it <= today) else today
        day = if days_ago is some(days) { today - days } else { visit }
        since = away_since(made, home, today)
        previous = made.pot.entries.last_where(it => it.day <= day)
        had_a_mark = (previous is some(it) and it.is_after_trip and it.event is :checked(_, false))
          or match made.pot.entries.first_where(it => it.day > day) {
            some(next) => next.is_after_trip
            none => since is some(left) and left < day
          }

        is_due_a_mark = had_a_mark or crosses_a_plan(home, made.pot, day)
        added = entering.record(edit home, made.pot.id, day, [event], since, today) catch _ {
          expect made.pot.has_entry_after(day)
          expect event is :repotted(_, _) | :checked(:wet, true) or is_due_a_mark
          continue
        }

        is_marked = match added {
          :at_end(written) => written[0].is_after_trip
          :forgotten(among) => among.entry().is_after_trip
        }

        expect is_marked == (event is :checked(_, _) and is_due_a_mark)
      }
      :plan(is_same_trip, days_away) => {
        if not is_same_trip or today - leaves > 100 { leaves = today }
        away.plan_trip(edit home, Trip { leaves, returns: today + 2 * days_away + 1 }, today)
      }
      :come_back => away.come_back(edit home, today)
      :answer(unticked) => answer_a_list(edit home, unticked, today)
    }
  }
}
