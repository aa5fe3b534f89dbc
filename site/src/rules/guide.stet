// Rules of thumb for how long a pot takes to dry. They're only the first guess, which checks of the
// soil then correct.
import ./seasons { Percent, Season }

// Plants of one family count as similar, and borrow each other's evidence.
pub type Family = ferns | herbs | tropicals | trees | flowers | succulents

// The way that a plant is drawn.
pub type Shape =
  | fronds
  | sprigs
  | broad
  | trailing
  | grassy
  | tree
  | blooms
  | blades
  | rosette
  | column

// The days are for a medium plastic pot in an ordinary room.
pub table Kind    | label: Str              | family: Family | shape: Shape | summer_days: u8 | winter_days: u8 {
  african_violet  | "African violet"        | :flowers       | :blooms      | 6               | 10
  aloe            | "Aloe"                  | :succulents    | :rosette     | 15              | 30
  basil           | "Basil"                 | :herbs         | :sprigs      | 3               | 5
  birds_nest_fern | "Bird's nest fern"      | :ferns         | :grassy      | 5               | 9
  boston_fern     | "Boston fern"           | :ferns         | :fronds      | 4               | 8
  cactus          | "Cactus"                | :succulents    | :column      | 18              | 40
  calathea        | "Calathea"              | :tropicals     | :broad       | 5               | 9
  fiddle_leaf_fig | "Fiddle-leaf fig"       | :trees         | :tree        | 8               | 14
  geranium        | "Geranium"              | :flowers       | :blooms      | 5               | 11
  ivy             | "Ivy"                   | :tropicals     | :trailing    | 6               | 11
  jade            | "Jade plant"            | :succulents    | :tree        | 14              | 28
  maidenhair_fern | "Maidenhair fern"       | :ferns         | :fronds      | 3               | 6
  mint            | "Mint"                  | :herbs         | :sprigs      | 3               | 6
  monstera        | "Monstera"              | :tropicals     | :broad       | 7               | 13
  orchid          | "Orchid"                | :flowers       | :blooms      | 7               | 12
  parlor_palm     | "Parlor palm"           | :trees         | :fronds      | 7               | 13
  parsley         | "Parsley"               | :herbs         | :sprigs      | 4               | 6
  peace_lily      | "Peace lily"            | :tropicals     | :blooms      | 5               | 9
  philodendron    | "Philodendron"          | :tropicals     | :trailing    | 7               | 12
  pothos          | "Pothos"                | :tropicals     | :trailing    | 7               | 14
  rosemary        | "Rosemary"              | :herbs         | :sprigs      | 6               | 10
  rubber_plant    | "Rubber plant"          | :trees         | :tree        | 8               | 16
  snake_plant     | "Snake plant"           | :succulents    | :blades      | 16              | 32
  spider_plant    | "Spider plant"          | :tropicals     | :grassy      | 6               | 11
  zz_plant        | "ZZ plant"              | :succulents    | :fronds      | 16              | 30
  other_fern      | "Other fern"            | :ferns         | :fronds      | 4               | 8
  other_flower    | "Other flowering plant" | :flowers       | :blooms      | 5               | 10
  other_herb      | "Other herb"            | :herbs         | :sprigs      | 4               | 7
  other_tropical  | "Other leafy plant"     | :tropicals     | :broad       | 7               | 12
  other_succulent | "Other succulent"       | :succulents    | :rosette     | 14              | 28
  other_tree      | "Other tree or palm"    | :trees         | :tree        | 8               | 14
}

// In these three tables, a percent scales the drying time, so under 100 is quicker.
pub table PotSize | label: Str | percent: u8 {
  small           | "Small"    | 75
  medium          | "Medium"   | 100
  large           | "Large"    | 135
}

pub table Material | label: Str   | percent: u8 {
  terracotta       | "Terracotta" | 80
  plastic          | "Plastic"    | 100
  glazed           | "Glazed"     | 105
}

pub table Climate | label: Str       | summer_percent: u8 | winter_percent: u8 {
  ordinary        | "Ordinary"       | 100                | 100
  sunny           | "Sunny"          | 75                 | 85
  heated          | "Well heated"    | 100                | 70
  shady           | "Cool and shady" | 125                | 130
  humid           | "Humid"          | 130                | 125
}

pub data Container { size: PotSize, material: Material }

// A plant in its container, which is all that the guide knows about a pot.
pub data Planting { kind: Kind, container: Container }

// The tables above give from one day to 80.
pub type GuideHours = Int where 24 <= it <= 1920

// The hours that it's expected to take to dry at the height of a season.
pub fn Planting.hours_in(self, season: Season, climate: Climate) -> GuideHours {
  (days, room_percent) = match season {
    :summer => (@kind.summer_days, climate.summer_percent)
    :winter => (@kind.winter_days, climate.winter_percent)
  }

  pot_scale = Int(@container.size.percent) * @container.material.percent
  Int(days) * 24 * room_percent * pot_scale / 1_000_000
}

// The same, for a day that has this share of summer.
pub fn Planting.hours_at(self, share: Percent, climate: Climate) -> GuideHours {
  seasons.blend(u32(@hours_in(:summer, climate)), u32(@hours_in(:winter, climate)), share)
}
