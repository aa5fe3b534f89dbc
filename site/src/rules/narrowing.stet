// How clues narrow down a drying time. Wet or damp soil sets a floor under it, and dry soil sets a
// ceiling over it.
import ./evidence { Clue }
import ./guide { Planting }
import ./pot { Feel }
import ./seasons { Day, Hemisphere }

// A drying time in thousandths of what the guide expects. The guide already allows for the plant,
// the container, the room and the date, so scales from different pots and days can be compared.
pub type Scale = Int where 0 <= it <= max_scale

const max_scale = 6000
pub const as_expected = 1000

pub data Bounds { low: Scale, high: Scale } where low <= high

pub fn Bounds.middle(self) -> Scale { (@low + @high) / 2 }

// The wide bounds that a pot starts with.
pub fn Bounds.around(guess: Scale) -> Bounds {
  Bounds { low: guess * 6 / 10, high: min(guess * 14 / 10, max_scale) }
}

pub type Limit = at_least(Scale) | at_most(Scale)

pub fn limit_from(clue: Clue, planting: Planting, hemisphere: Hemisphere) -> Limit {
  expected_hours = planting.hours_at(seasons.summer_share(clue.day, hemisphere), clue.climate)
  scale =
    min(implied_days(clue.feel, clue.days_after) * 24 * as_expected / expected_hours, max_scale)
  if clue.feel == :dry { :at_most(scale) } else { :at_least(scale) }
}

// Damp soil has at least a day to go, and wet soil is at most two thirds of the way there.
pub fn implied_days(feel: Feel, days_after: Day) -> Int {
  match feel {
    :dry => days_after
    :damp => days_after + 1
    :wet => max(days_after + 2, days_after * 3 / 2)
  }
}

pub fn narrow(start: Bounds, limits: [Limit]) -> Bounds {
  var bounds = start
  for limit in limits { bounds = bounds.after(limit) }
  bounds
}

// Both ends give way to a limit, so a clue that contradicts the older ones carries the bounds along
// with it. The far end also drifts to a fifth beyond the limit, which keeps the bounds open enough
// to follow a plant as it grows.
pub fn Bounds.after(self, limit: Limit) -> Bounds {
  claim if limit is :at_least(_) {
    result.low >= @low and result.high >= @high
  } else {
    result.low <= @low and result.high <= @high
  }

  // One wrong tap can't ruin the bounds.
  claim @low / 2 <= result.low <= @low * 3 / 2 + 1 and @high / 2 <= result.high <= @high * 3 / 2 + 1

  match limit {
    :at_least(floor) => {
      beyond = max(floor, (@high + min(floor * 6 / 5, max_scale)) / 2)
      Bounds { low: raised(@low, floor), high: raised(@high, beyond) }
    }
    :at_most(ceiling) => {
      beyond = min(ceiling, (@low + ceiling * 4 / 5) / 2)
      Bounds { low: lowered(@low, beyond), high: lowered(@high, ceiling) }
    }
  }
}

// A finger is a rough instrument, and a watering may have gone unrecorded. So an end moves only two
// thirds of the way to its target, and never by more than half of itself.
fn raised(end: Scale, target: Scale) -> Scale {
  max(end, min((end + 2 * target) / 3, end * 3 / 2 + 1))
}

fn lowered(end: Scale, target: Scale) -> Scale { min(end, max((end + 2 * target) / 3, end / 2)) }
