import ./fixtures { enter, home_with, january, leave, plain }
import ./guide { Planting }
import ./pot { Event }
import ./weekdays { Weekday }

fn plan_of(home: Diary, today: Day) -> List<Care> {
  dates = settled(home, today).trip else panic("there's a trip")
  plan_on(today, dates, forecasts(home))
}

test "a clock that ran ahead doesn't leave the plan fixed before the trip" {
  var (home, id) = home_with(:boston_fern, [(0, :watered)])
  leave(edit home)
  settle(edit home, january + 365)
  enter(edit home, id, [(365, :watered)])
  expect plan_of(home, january + 365) == [Care { pot_id: id, visits: [january + 8] }]
  expect plan_of(home, january) == [Care { pot_id: id, needs_dates_checked: true }]
}

// The visits and waits of a fern that takes 8 days, counted from January 1, after the trip is made
// ten days longer. Its visit of day 8 has been and gone.
fn extended(events: [(Int, Event)], today: Int) -> (List<Int>, Int?) {
  var (home, id) = home_with(:boston_fern, [(0, :watered)])
  leave(edit home)
  settle(edit home, january + today)
  enter(edit home, id, events)
  plan_trip(edit home, Trip { leaves: january, returns: january + 24 }, january + today)
  care = plan_of(home, january + today)[0]
  (care.visits.map(day => day - january), care.longest_wait())
}

test "planning again goes by entries after the last visit, and not by those up to it" {
  expect extended([], 10) == ([8, 16], none)
  expect extended([(7, :watered)], 10) == ([8, 16], none)
  expect extended([(8, :repotted(plain, plain))], 10) == ([8, 16], none)
  expect extended([(10, :watered)], 10) == ([8, 18], none)
  expect extended([(9, :checked(:dry, false))], 10).0[..2] == [8, 10]
  expect extended([(9, :repotted(plain, plain))], 10) == ([8, 10, 18], none)
  expect extended([(400, :watered)], 10) == ([8], none)
}

test "planning again drops a visit if the pot was checked and not watered that day" {
  dry = Event.checked(:dry, false)

  // Wet after 8 days, the fern is taken to need 10. Dry after 8, it's taken to need 7.
  expect extended([(8, :repotted(plain, plain)), (8, dry)], 10) == ([10, 18], 2)
  expect extended([(8, :checked(:wet, false))], 10) == ([12, 22], none)
  expect extended([(8, dry), (8, :watered)], 10) == ([8, 15, 22], none)
  expect extended([(8, :watered), (8, :checked(:wet, false))], 10) == ([8, 16], none)
}

test "a trip can be carried on from its day back, or later" {
  expect extended([], 14) == ([8, 16], none)
  expect extended([], 19) == ([8, 19], 3)
}

type AtLeastADay = Int where 1 <= it <= 40

test "planning again with nothing new changes no visit, and no pot's dry stretches" (
  planting: Planting,
  first_entry: Event,
  start: u16,
  days: (AtLeastADay, AtLeastADay, AtLeastADay),
  sitter_days: List<Weekday>,
) {
  var (home, _) =
    home_with(planting.kind, [(0, first_entry)], start: start, container: planting.container)
  leaves = Int(start) + days.0 / 4
  (today, returns) = (leaves + days.1, leaves + days.1 + days.2)
  plan_trip(edit home, Trip { leaves, returns, sitter_days }, leaves)
  settle(edit home, today)
  before = plan_of(home, today)
  plan_trip(edit home, Trip { leaves, returns, sitter_days }, today)
  expect plan_of(home, today) == before
}
