// A pot's drying time in each season, from its own clues and those that it can borrow.
import ./evidence { Clue, Evidence }
import ./guide { Climate, Planting }
import ./narrowing { Bounds, Limit, Scale, as_expected }
import ./pot { Pot }
import ./seasons { Hemisphere, Season }

// A pot stops borrowing for a season once it has been timed until dry this often in that season.
pub const enough_dryings = 3

// What a pot's own clues say about one season.
pub data Findings { limits: List<Limit>, dryings: Size, scale: Scale }

// All that can be worked out about a pot without looking at the others.
pub data Study {
  pot_id: Int,
  planting: Planting,
  evidence: Evidence,
  summer: Findings,
  winter: Findings,
}

pub fn study_of(pot: Pot, hemisphere: Hemisphere) -> Study {
  gathered = evidence.gather(pot.entries)
  summer = findings_from(gathered.clues, pot.planting, :summer, hemisphere)
  winter = findings_from(gathered.clues, pot.planting, :winter, hemisphere)
  Study { pot_id: pot.id, planting: pot.planting, evidence: gathered, summer, winter }
}

pub fn findings_from(
  clues: [Clue],
  planting: Planting,
  season: Season,
  hemisphere: Hemisphere,
) -> Findings {
  limits = clues
    .filter(clue => seasons.season_of(clue.day, hemisphere) == season)
    .map(clue => narrowing.limit_from(clue, planting, hemisphere))
  dryings = limits.count(limit => limit is :at_most(_))
  scale = narrowing.narrow(Bounds.around(as_expected), limits).middle()
  Findings { limits, dryings, scale }
}

pub fn Study.findings(self, season: Season) -> read Findings {
  if season == :summer { @summer } else { @winter }
}

// What this pot has to lend to the borrower's estimate for a season. A relative lends what it has
// found in that season, and the borrower itself lends what it has found in the other one.
pub fn Study.loan(self, borrower: Study, season: Season) -> Scale? {
  if @planting.kind.family != borrower.planting.kind.family { return none }
  found = @findings(if @pot_id == borrower.pot_id { season.opposite() } else { season })
  if found.dryings > 0 { found.scale } else { none }
}

// An average of the guide and the loans. They count for less with each drying of the pot's own.
pub fn first_guess(study: Study, season: Season, shelf: [Study]) -> Scale {
  claim if study.findings(season).dryings >= 3 { result == as_expected }

  weight = max(0, enough_dryings - study.findings(season).dryings)
  lenders = shelf.count(other => other.loan(study, season) is not none)
  lent = shelf.sum(other => other.loan(study, season) else 0)
  (as_expected + weight * lent) / (1 + weight * lenders)
}

// The least and the most hours that a pot is thought to take to dry.
pub data Hours { least: u32, most: u32 } where least <= most

pub fn hours_in(study: Study, season: Season, climate: Climate, shelf: [Study]) -> Hours {
  start = Bounds.around(first_guess(study, season, shelf))
  bounds = narrowing.narrow(start, study.findings(season).limits)
  expected = study.planting.hours_in(season, climate)
  Hours {
    least: u32(expected * bounds.low / as_expected),
    most: u32(expected * bounds.high / as_expected),
  }
}

// The same in whole days, with the best single guess.
pub data Days { least: Int, likely: Int, most: Int }

pub data Estimate { summer: Hours, winter: Hours, hemisphere: Hemisphere }

pub fn estimate_for(
  study: Study,
  climate: Climate,
  shelf: [Study],
  hemisphere: Hemisphere,
) -> Estimate {
  Estimate {
    summer: hours_in(study, :summer, climate, shelf),
    winter: hours_in(study, :winter, climate, shelf),
    hemisphere,
  }
}

pub fn Estimate.in_season(self, season: Season) -> Days {
  spec hours = if season == :summer { @summer } else { @winter }
  claim is_near(result.least, hours.least) and is_near(result.most, hours.most)
  claim is_near(result.likely, (Int(hours.least) + hours.most) / 2)

  @at_share(if season == :summer { 100 } else { 0 })
}

// The days are within 16 hours of the time, unless that's under a day.
spec fn is_near(days: Int, hours: Int) -> Bool { -16 <= days * 24 - max(hours, 24) <= 16 }

pub fn Estimate.longest(self) -> Int { max(@in_season(:summer).most, @in_season(:winter).most) }

pub fn Estimate.on_day(self, day: Int) -> Days {
  // At the height of a season, only that season's range counts.
  claim if seasons.summer_share(day, @hemisphere) is 0 | 100 {
    result == @in_season(seasons.season_of(day, @hemisphere))
  }

  @at_share(seasons.summer_share(day, @hemisphere))
}

pub fn Estimate.at_share(self, share: seasons.Percent) -> Days {
  least = seasons.blend(@summer.least, @winter.least, share)
  most = seasons.blend(@summer.most, @winter.most, share)

  // The least is rounded a little early. Otherwise a pot that's always dry after two days would
  // never be tried after one.
  Days {
    least: whole_days(least - 4),
    likely: whole_days((least + most) / 2),
    most: whole_days(most),
  }
}

// The diary is kept by the day, so nothing dries in less than one.
fn whole_days(hours: Int) -> Int { max(1, (hours + 12) / 24) }
