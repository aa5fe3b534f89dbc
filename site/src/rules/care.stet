// What a trip's plan says about each pot, as it's saved.
import json { Json }
import ./seasons { Day }

// A pot waits from the day that it's due until a visit, or until its owner is back.
pub data DryStretch { from: Day, until: Day } where from < until

pub data Care {
  pot_id: Int,
  water_first: Bool = false,
  visits: List<Day> = [],
  dry: List<DryStretch> = [],
  // The pot has no plan, because it had an entry in the future.
  needs_dates_checked: Bool = false,
}

// Every past trip keeps its plan, and the browser's storage is small.
pub Care is Json { omits_defaults = true }

pub fn Care.needs_sitter(self) -> Bool { not @visits.is_empty() or not @dry.is_empty() }

pub fn Care.has_waterings(self) -> Bool { @water_first or not @visits.is_empty() }

pub fn Care.waters_on(self, day: Day, leaves: Day) -> Bool {
  (@water_first and day == leaves) or @visits.has(day)
}

pub fn Care.longest_wait(self) -> Int? {
  claim (result is none) == @dry.is_empty()
  claim every it in @dry { result is some(days) and it.until - it.from <= days }
  claim if result is some(days) {
    any it in @dry { it.until - it.from == days }
  }

  @dry.map(it => it.until - it.from).max()
}

// The waterings before a day of the trip, and the dry stretches that they ended.
pub fn Care.before(self, day: Day) -> Care {
  claim result.pot_id == @pot_id and result.water_first == @water_first
  claim result.visits == @visits.filter(it => it < day)

  visits = @visits.filter(it => it < day)
  Care { ..self, visits, dry: @dry.filter(it => visits.has(it.until)) }
}

pub fn Care.last_watering(self, leaves: Day) -> Day? {
  if @water_first and @visits.is_empty() { leaves } else { @visits.last() }
}

pub type Plan =
  // The trip is from before plans were saved, so the diary may have changed since its owner left.
  | unsaved
  // The diary hasn't changed since the day of leaving, so the plan can be worked out from it.
  | open
  | fixed(List<Care>)

// This is empty until the plan is fixed.
pub fn Plan.cares(self) -> [Care] {
  if self is :fixed(cares) { cares } else { [] }
}
