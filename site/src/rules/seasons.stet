// Days, and where each one falls between winter and summer.

// A day, counted from January 1, 1970. The limit leaves room to forecast before the year 10000.
pub type Day = Int where 0 <= it <= 2_900_000

pub type Percent = Int where 0 <= it <= 100
pub type Hemisphere = north | south

pub table Season | label: Str {
  summer         | "Summer"
  winter         | "Winter"
}

pub fn Season.opposite(self) -> Season {
  if self == :summer { :winter } else { :summer }
}

// Years are measured in hundredths of a day, so that leap years don't shift the seasons.
const year_length = 36_524

// Soil dries fastest around July 10 in the north, between the longest day and the warmest weeks.
const northern_peak = 19_000

// How much like summer a day is. That's 100 for the two months around the peak, 0 for the two
// months opposite it, and a steady slope through spring and autumn.
pub fn summer_share(day: Int, hemisphere: Hemisphere) -> Percent {
  since_peak = (day.floor_mod(year_length) * 100 - northern_peak).floor_mod(year_length)
  days_from_peak = min(since_peak, year_length - since_peak) / 100
  northern = ((151 - days_from_peak) * 100 / 120).clamp(0, 100)
  if hemisphere == :north { northern } else { 100 - northern }
}

// The half of the year that a day is in.
pub fn season_of(day: Int, hemisphere: Hemisphere) -> Season {
  if summer_share(day, hemisphere) >= 50 { :summer } else { :winter }
}

// Mixes a summer value and a winter one, for a day that has this share of summer.
pub fn blend(summer: u32, winter: u32, share: Percent) -> Int {
  claim min(summer, winter) <= result <= max(summer, winter)

  (Int(summer) * share + Int(winter) * (100 - share)) / 100
}

pub type Quarter = spring | summer | autumn | winter

// This is only for describing the day. Estimates go by `summer_share`.
pub fn quarter_of(day: Day, hemisphere: Hemisphere) -> Quarter {
  share = summer_share(day, hemisphere)
  if share >= 88 { return :summer }
  if share <= 12 { return :winter }
  if summer_share(day + 7, hemisphere) > share { :spring } else { :autumn }
}
