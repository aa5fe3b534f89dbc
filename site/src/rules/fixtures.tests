// Values that the tests of the rules share.
import ./estimate { Estimate, Hours }
import ./guide { Climate, Container, Kind, Planting }
import ./pot { Entry, Event, Pot }

// These are January 1 and July 1, 2027. The month after each is wholly in its season.
pub const january = 20_819
pub const july = 21_000

pub const plain = Container { size: :medium, material: :plastic }
pub const roomy = Container { size: :large, material: :plastic }

pub fn entry_on(day: Int, event: Event, climate: Climate = :ordinary) -> Entry {
  Entry { id: day, day, climate, event }
}

// Each event has the number of days after `start` on which it happened.
pub fn pot_with(kind: Kind, start: Int, events: [(Int, Event)], id: Int = 1) -> Pot {
  var made = Pot(id, kind.label, 0, Planting { kind, container: plain })
  for (days, event) in events {
    made.record(entry_on(start + days, event)) catch _ { panic("the events are out of order") }
  }

  made
}

// This is 4 to 6 days in summer, and 10 to 14 in winter.
pub const known = Estimate {
  summer: Hours { least: 96, most: 144 },
  winter: Hours { least: 240, most: 336 },
  hemisphere: :north,
}
