// Values that the tests of the rules share.
import ./away
import ./diary { Diary, Trip }
import ./entering
import ./estimate { Estimate, Hours }
import ./guide { Climate, Container, Kind, Planting }
import ./pot { Entry, Event, Pot }
import ./seasons { Day }

// These are January 1 and July 1, 2027. The month after each is wholly in its season.
pub const january = 20_819
pub const july = 21_000

pub const plain = Container { size: :medium, material: :plastic }
pub const roomy = Container { size: :large, material: :plastic }

pub type Week = Int where 0 <= it <= 7
pub type FewDays = Int where 0 <= it <= 40

pub fn entry_on(day: Int, event: Event, climate: Climate = :ordinary) -> Entry {
  Entry { id: day, day, climate, event }
}

// Each event has the number of days after `start` on which it happened.
pub fn pot_with(kind: Kind, start: Int, events: [(Int, Event)], id: Int = 1) -> Pot {
  var made = Pot(id, kind.label, 0, Planting { kind, container: plain })
  for (days, event) in events {
    made.record(entry_on(start + days, event)) catch _ { panic("the events are out of order") }
  }

  made
}

// Records events at the end of a pot's entries, a press at a time, so that checks get their marks.
// They're dated as for pot_with.
pub fn enter(
  edit home: Diary,
  id: Int,
  events: [(Int, Event)],
  start: Int = january,
  away_since: Day? = none,
) {
  for (days, event) in events {
    _ = entering.record(edit home, id, start + days, [event], away_since, start + days)
  }
}

// Adds a pot that's named for its kind, in a room of its own, and returns its id.
pub fn add(
  edit home: Diary,
  kind: Kind,
  events: [(Int, Event)],
  start: Int = january,
  container: Container = plain,
  climate: Climate = :ordinary,
) -> Int {
  id = home.add_pot(kind.label, home.add_room("Hall", climate), Planting { kind, container })
  enter(edit home, id, events, start: start)
  id
}

// A diary with one such pot, and that pot's id.
pub fn home_with(
  kind: Kind,
  events: [(Int, Event)],
  start: Int = january,
  container: Container = plain,
) -> (Diary, Int) {
  var home = Diary()
  id = add(edit home, kind, events, start: start, container: container)
  (home, id)
}

// On January 1, the owner plans to be away from then until the 15th.
pub fn leave(edit home: Diary) {
  away.plan_trip(edit home, Trip { leaves: january, returns: january + 14 }, january)
}

// This is 4 to 6 days in summer, and 10 to 14 in winter.
pub const known = Estimate {
  summer: Hours { least: 96, most: 144 },
  winter: Hours { least: 240, most: 336 },
  hemisphere: :north,
}
