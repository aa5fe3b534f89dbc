import ./fixtures { january, plain }
import ./guide { Planting }
import ./pot { Event }
import ./weekdays { Weekday }

// The fern takes 8 days, and its owner is away from January 1 to 15.
fn leave_a_fern() -> (Diary, Int) {
  var home = Diary()
  hall = home.add_room("Hall", :ordinary)
  id = home.add_pot("Fern", hall, Planting { kind: :boston_fern, container: plain })
  _ = home.record(id, january, :watered)
  plan_trip(edit home, Trip { leaves: january, returns: january + 14 }, january)
  (home, id)
}

fn plan_of(home: Diary, today: Day) -> List<Care> {
  dates = settled(home, today).trip else panic("there's a trip")
  plan_on(today, dates, forecasts(home))
}

test "a clock that ran ahead doesn't leave the plan fixed before the trip" {
  (start, id) = leave_a_fern()
  var home = settled(start, january + 365)
  _ = home.record(id, january + 365, :watered)
  expect plan_of(home, january + 365) == [Care { pot_id: id, visits: [january + 8] }]
  expect plan_of(home, january) == [Care { pot_id: id, needs_dates_checked: true }]
}

// The fern's visits and waits, in days from January 1, after the trip is made ten days longer. Its
// visit of day 8 has been and gone.
fn extended(events: [(Int, Event)], today: Int) -> (List<Int>, Int?) {
  (start, id) = leave_a_fern()
  var home = settled(start, january + today)
  for (days, event) in events { _ = home.record(id, january + days, event) }
  plan_trip(edit home, Trip { leaves: january, returns: january + 24 }, january + today)
  care = plan_of(home, january + today)[0]
  (care.visits.map(day => day - january), care.longest_wait())
}

test "planning again goes by entries after the last visit, and not by those up to it" {
  expect extended([], 10) == ([8, 16], none)
  expect extended([(7, :watered)], 10) == ([8, 16], none)
  expect extended([(8, :repotted(plain, plain))], 10) == ([8, 16], none)
  expect extended([(10, :watered)], 10) == ([8, 18], none)
  expect extended([(9, :checked(:dry, false))], 10).0[..2] == [8, 10]
  expect extended([(9, :repotted(plain, plain))], 10) == ([8, 10, 18], none)
  expect extended([(400, :watered)], 10) == ([8], none)
}

test "planning again drops a visit if the pot was checked and not watered that day" {
  dry = Event.checked(:dry, false)

  // Wet after 8 days, the fern is taken to need 10. Dry after 8, it's taken to need 7.
  expect extended([(8, :repotted(plain, plain)), (8, dry)], 10) == ([10, 18], 2)
  expect extended([(8, :checked(:wet, false))], 10) == ([12, 22], none)
  expect extended([(8, dry), (8, :watered)], 10) == ([8, 15, 22], none)
  expect extended([(8, :watered), (8, :checked(:wet, false))], 10) == ([8, 16], none)
}

test "a trip can be carried on from its day back, or later" {
  expect extended([], 14) == ([8, 16], none)
  expect extended([], 19) == ([8, 19], 3)
}

type FewDays = Int where 1 <= it <= 40

test "planning again with nothing new changes no visit, and no pot's dry stretches" (
  planting: Planting,
  first_entry: Event,
  start: u16,
  days: (FewDays, FewDays, FewDays),
  sitter_days: List<Weekday>,
) {
  var home = Diary()
  _ = home.record(
    home.add_pot("Pot", home.add_room("Hall", :ordinary), planting),
    start,
    first_entry,
  )
  leaves = Int(start) + days.0 / 4
  (today, returns) = (leaves + days.1, leaves + days.1 + days.2)
  plan_trip(edit home, Trip { leaves, returns, sitter_days }, leaves)
  settle(edit home, today)
  before = plan_of(home, today)
  plan_trip(edit home, Trip { leaves, returns, sitter_days }, today)
  expect plan_of(home, today) == before
}
