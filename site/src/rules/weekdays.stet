// The days of the week.

pub table Weekday | label: Str  | short_label: Str {
  monday          | "Monday"    | "Mon"
  tuesday         | "Tuesday"   | "Tue"
  wednesday       | "Wednesday" | "Wed"
  thursday        | "Thursday"  | "Thu"
  friday          | "Friday"    | "Fri"
  saturday        | "Saturday"  | "Sat"
  sunday          | "Sunday"    | "Sun"
}

pub const every_day: List<Weekday> = [
  :monday, :tuesday, :wednesday, :thursday, :friday, :saturday, :sunday,
]

// Day 0 is January 1, 1970, which was a Thursday.
pub fn weekday_of(day: Int) -> Weekday {
  claim Int(result) == (day + 3).floor_mod(7)

  match day.floor_mod(7) {
    0 => :thursday
    1 => :friday
    2 => :saturday
    3 => :sunday
    4 => :monday
    5 => :tuesday
    else => :wednesday
  }
}
