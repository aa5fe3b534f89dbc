import ./fixtures { add, january }
import ./guide { Climate, Container }
import ./pot { Event }

data Step { is_aloe: Bool, days_later: u8, event: Event, climate: Climate? }

// The proofs don't say how long a forecast takes, so this runs real ones.
test "any history has a forecast, which a wet check never brings forward" (
  steps: List<Step>,
  container: Container,
  hemisphere: Hemisphere,
) {
  var home = Diary(), day = each(0, january, 2_800_000)
  home.hemisphere = hemisphere
  aloe = add(edit home, :aloe, [], container: container)
  cactus = add(edit home, :cactus, [], container: container)
  for step in steps[..min(steps.size, 60)] {
    day += step.days_later
    if step.climate is some(climate) {
      for room in copy home.rooms { home.change_room(room, "Hall", climate) }
    }

    before = forecasts(home)
    _ = home.record(if step.is_aloe { aloe } else { cactus }, day, step.event)
    for at, after in forecasts(home) {
      expect (after.next_check else 0) <= (after.next_watering else 0)
      if step.event is :checked(:wet, _) {
        expect (after.next_watering else 0) >= (before[at].next_watering else 0)
      }
    }
  }
}
