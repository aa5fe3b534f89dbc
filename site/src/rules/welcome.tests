import json
import ./away
import ./fixtures { add, enter, january, leave, plain }
import ./forecast { forecasts }
import ./marks
import ./pot { Event }

// She's away from January 1 to 15. The basil is to be watered as she leaves and on days 5 and 10,
// and the fern on day 8.
fn home_on(today: Int) -> Diary {
  var home = Diary()
  _ = add(edit home, :basil, [(-5, :watered)])
  _ = add(edit home, :boston_fern, [(0, :watered)])
  leave(edit home)
  away.settled(home, january + today)
}

fn offers(home: Diary, list: Welcome) -> List<Offer> {
  plan = trip.with_names(list.trip.plan.cares(), forecasts(home))
  offers_for(plan, list.trip).flat_map(it => it.offers)
}

fn tickable(home: Diary, list: Welcome) -> List<Watering> {
  offers(home, list).filter(it => it.obstacle is none).map(it => it.watering)
}

// The days of each waiting list's waterings.
fn lists_on(home: Diary, today: Int) -> List<List<Int>> {
  waiting(home, january + today)
    .map(list => offers(home, list).map(it => it.watering.day - january))
}

test "a list waits from the day back, through later trips, while it has a pot" {
  var home = home_on(14)
  expect lists_on(home, 13) == [] and lists_on(home, 14) == [[0, 5, 8, 10]]
  away.plan_trip(edit home, Trip { leaves: january + 20, returns: january + 21 }, january + 14)
  home.set_trip(none, january + 14)
  away.plan_trip(edit home, Trip { leaves: january + 14, returns: january + 16 }, january + 14)
  away.settle(edit home, january + 16)
  expect lists_on(home, 16) == [[0, 5, 8, 10], [14, 14]]

  for id in home.pots.map(it => it.id) { home.remove_pot(id) }
  expect lists_on(home, 16) == []
}

test "a trip that's forgotten while away has no list, and nor has one with no waterings" {
  var home = home_on(13)
  home.set_trip(none, january + 13)
  away.plan_trip(
    edit home,
    Trip { leaves: january + 12, returns: january + 14, sitter_days: [] },
    january + 13,
  )
  expect lists_on(home, 14) == []
}

test "a trip that's carried on from its day back ends with one list" {
  var home = home_on(6)
  away.come_back(edit home, january + 6)
  away.plan_trip(edit home, Trip { leaves: january, returns: january + 14 }, january + 6)
  expect lists_on(home, 6) == [[0, 5]] and lists_on(home, 14) == [[0, 5, 8, 10]]
}

test "an answer under a clock that ran ahead doesn't cost the real trip its list" {
  var home = home_on(400)
  _ = answer(edit home, waiting(home, january + 400)[0], [], january + 400)
  expect lists_on(away.settled(away.settled(home, january), january + 14), 14) == [[0, 5, 8, 10]]
}

test "an entry of the same day is only in the way if it's a watering or a repotting" {
  (event, obstacle): (Event, Obstacle?) = each(
    (:checked(:dry, false), none),
    (:checked(:dry, true), :watered),
    (:watered, :watered),
    (:repotted(plain, plain), :repotted),
  )
  var home = home_on(14)
  enter(edit home, home.pots[0].id, [(5, event)])
  expect offers(home, waiting(home, january + 14)[0]).map(it => it.obstacle)
    == [:later_entry, obstacle, none, none]
}

test "a visit is unmade if the pot was checked and left that day, but the watering on leaving isn't" {
  var home = home_on(14)
  (basil, left) = (home.pots[0].id, Event.checked(each(pot.Feel.wet, :damp, :dry), false))
  enter(edit home, basil, [(0, left), (5, left), (10, left), (10, :watered)])
  expect offers(home, waiting(home, january + 14)[0]).map(it => it.is_unmade)
    == [false, true, false, false]
}

test "an answer to a list that has changed records nothing" {
  var home = home_on(14)
  list = waiting(home, january + 14)[0]
  var ticked = tickable(home, list)
  match each(0..5) {
    0 => _ = home.record(home.pots[1].id, january + 14, :watered)
    1 => home.remove_pot(home.pots[1].id)
    2 => _ = answer(edit home, list, [], january + 14)
    3 => ticked.push(ticked[3])
    else => ticked.push(Watering { ..ticked[3], day: january + 11 })
  }

  before = copy home
  expect answer(edit home, list, ticked, january + 14) fails Changed {}
  expect home == before
}

type Fortnight = Int where 0 <= it <= 14

test "any ticks are recorded once, change no range, and can be taken back" (
  entries: List<(Bool, Fortnight, Event)>,
  unticked: u8,
) {
  var home = home_on(14)
  for (is_fern, days, event) in entries[..min(entries.size, 3)].sorted_by(it => it.1) {
    enter(edit home, home.pots[if is_fern { 1 } else { 0 }].id, [(days, event)])
  }

  (before, list) = (copy home, waiting(home, january + 14)[0])
  var ticked = List<Watering>()
  for at, watering in tickable(home, list) {
    if (unticked >> at) & 1 == 0 { ticked.push(watering) }
  }

  written = answer(edit home, list, ticked, january + 14)
  home = json.decode<Diary>(json.encode(home))
  for at, pot in before.pots {
    added = ticked.filter(it => it.pot_id == pot.id).map(it => (it.day, Event.watered))
    expect home.pots[at].entries.map(it => (it.day, it.event))
      == pot.entries.map(it => (it.day, it.event)) + added
    expect forecasts(home)[at].estimate == forecasts(before)[at].estimate
  }

  expect home.has_sound_ids() and waiting(home, january + 14) == []
  expect answer(edit home, list, ticked, january + 14) fails Changed {}
  take_back(edit home, list, written)
  expect home.pots == before.pots and waiting(home, january + 14) == [list]
}

test "a watering that's unticked in either list of an extended trip marks no check" {
  var home = home_on(14)
  basil = home.pots[0].id
  away.plan_trip(edit home, Trip { leaves: january, returns: january + 15 }, january + 14)
  today = january + each(14, 15)
  expect marks.crosses_a_plan(home, basil, today)
  _ = answer(
    edit home,
    waiting(home, today)[0],
    [Watering { pot_id: basil, day: january + 5 }],
    today,
  )
  expect not marks.crosses_a_plan(home, basil, today)
}
