// The shelf that a first visit shows. Its entries come from a make-believe owner, who has checked
// each pot about when it was due.
import ./diary { Diary, Trip }
import ./guide { Climate, Container, Kind, Material, Planting, PotSize }
import ./seasons { Day }

table Spot    | label: Str       | climate: Climate {
  kitchen     | "Kitchen window" | :sunny
  living_room | "Living room"    | :heated
  bathroom    | "Bathroom"       | :humid
}

// `pace` is the pot's true drying time as a percent of the guide's, `age` is how many days it has
// been in the diary, and `dried` is the percent of the way to dry that it is today.
table Resident | label: Str | kind: Kind | spot: Spot | size: PotSize | material: Material
    | pace: Int | age: Int | dried: Int {
  basil        | "Basil"       | :basil           | :kitchen     | :large  | :terracotta | 90  | 220 | 100
  rosemary     | "Rosemary"    | :rosemary        | :kitchen     | :small  | :glazed     | 90  | 90  | 30
  geranium     | "Geranium"    | :geranium        | :kitchen     | :medium | :terracotta | 110 | 300 | 45
  aloe         | "Vera"        | :aloe            | :kitchen     | :medium | :glazed     | 85  | 380 | 60
  cactus       | "Spike"       | :cactus          | :kitchen     | :small  | :terracotta | 120 | 380 | 15
  monstera     | "Monty"       | :monstera        | :living_room | :large  | :glazed     | 120 | 380 | 120
  pothos       | "Pothos"      | :pothos          | :living_room | :medium | :plastic    | 130 | 380 | 50
  fig          | "Figaro"      | :fiddle_leaf_fig | :living_room | :medium | :plastic    | 70  | 300 | 40
  snake_plant  | "Snake plant" | :snake_plant     | :living_room | :medium | :glazed     | 125 | 380 | 10
  spider_plant | "Charlotte"   | :spider_plant    | :living_room | :medium | :terracotta | 110 | 150 | 0
  fern         | "Boston fern" | :boston_fern     | :bathroom    | :large  | :glazed     | 135 | 380 | 92
  maidenhair   | "Maidenhair"  | :maidenhair_fern | :bathroom    | :small  | :plastic    | 130 | 4   | 35
  orchid       | "Orchid"      | :orchid          | :bathroom    | :medium | :glazed     | 80  | 260 | 20
}

pub fn diary_until(today: Day) -> Diary {
  var home = Diary()
  home.is_example = true
  home.set_trip(Trip { leaves: today + 2, returns: today + 11 }, today)
  rooms = Spot.all.map(spot => home.add_room(spot.label, spot.climate))
  for resident in Resident.all {
    move_in(edit home, resident, rooms[Int(resident.spot)], today) catch _ {
      panic("the example is in order")
    }
  }

  home
}

fn move_in(edit home: Diary, resident: Resident, room_id: Int, today: Day) {
  id = home.add_pot(resident.label, room_id, resident.planting())
  days = resident.waterings(today)
  for drying, day in days {
    if drying == 0 {
      _ = home.record(id, day, :watered)
    } else {
      record_drying(edit home, id, days[drying - 1], day, drying)
    }
  }

  // The fig had outgrown its pot.
  if resident == :fig and days.last() is some(day) {
    roomy = Container { size: :large, material: :terracotta }
    _ = home.record(id, day, :repotted(resident.planting().container, roomy))
    _ = home.record(id, day, :watered)
  }
}

// She checks early in some dryings, and always waters once the soil is dry.
fn record_drying(edit home: Diary, id: Int, watered: Day, dry: Day, drying: Int) {
  days = dry - watered
  if days >= 4 and drying % 3 == 1 {
    _ = home.record(id, watered + days / 3, :checked(:wet, false))
  }

  if days >= 2 and drying % 4 != 0 {
    _ = home.record(id, dry - 1 - days / 10, :checked(:damp, false))
  }

  _ = home.record(id, dry, :checked(:dry, true))
}

fn Resident.planting(self) -> Planting {
  Planting { kind: @kind, container: Container { size: @size, material: @material } }
}

// These are worked out backward, so that the shelf looks the same on any day of the year.
fn Resident.waterings(self, today: Day) -> List<Day> {
  var days = List<Day>(), day = today - @true_days(today) * @dried / 100
  while day >= max(0, today - @age) {
    days.push(day)
    usual = @true_days(day)
    day -= usual + (days.size % 3 - 1) * usual / 9
  }

  days.reversed()
}

fn Resident.true_days(self, day: Int) -> Int {
  hours = @planting().hours_at(seasons.summer_share(day, :north), @spot.climate)
  max(1, (hours * @pace / 100 + 12) / 24)
}
