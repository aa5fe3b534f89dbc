import ./fixtures { january, plain }
import ./guide { Planting }

// The fern takes 8 days, and its owner is away from January 1 to 15.
fn leave_a_fern() -> (Diary, Int) {
  var home = Diary()
  hall = home.add_room("Hall", :ordinary)
  id = home.add_pot("Fern", hall, Planting { kind: :boston_fern, container: plain })
  _ = home.record(id, january, :watered)
  plan_trip(edit home, Trip { leaves: january, returns: january + 14 }, january)
  (home, id)
}

fn plan_of(home: Diary, today: Day) -> List<Care> {
  dates = settled(home, today).trip else panic("there's a trip")
  plan_on(today, dates, forecasts(home))
}

test "a clock that ran ahead doesn't leave the plan fixed before the trip" {
  (start, id) = leave_a_fern()
  var home = settled(start, january + 365)
  _ = home.record(id, january + 365, :watered)
  expect plan_of(home, january + 365) == [Care { pot_id: id, visits: [january + 8] }]
  expect plan_of(home, january) == [Care { pot_id: id, needs_dates_checked: true }]
}
