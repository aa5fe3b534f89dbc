// The steps behind the claim that a sitter who can come every day comes on the due days.
part of visits

proof fn a_daily_sitter_comes_on_the_due_day(
  visit: Int,
  soil: Soil,
  from: Int,
  trip: Trip,
  estimate: Estimate,
) {
  require from >= 0 and comes_every_day(trip) and soil.due < trip.returns
  require is_next_visit(visit, soil, from, trip, estimate)
  claim visit == min(max(soil.due, from), trip.returns)
}

proof fn a_daily_sitter_comes_on_due_days(
  visits: [Day],
  dry: [DryStretch],
  start: Soil,
  first: Int,
  trip: Trip,
  estimate: Estimate,
) {
  require first >= 0 and are_visits_and_waits(visits, dry, start, first, trip, estimate)
  claim if comes_every_day(trip) {
    are_on_due_days(visits, max(start.due, first), trip.returns, estimate)
  }

  if comes_every_day(trip) {
    prove every at in 0..=visits.size {
      due = max(soil_before(at, visits, start, estimate).due, chance_for(at, visits, first))
      (visits.get(at) else trip.returns) == min(due, trip.returns)
    } by {
      soil = soil_before(at, visits, start, estimate)
      if soil.due < trip.returns {
        a_daily_sitter_comes_on_the_due_day(
          visits.get(at) else trip.returns,
          soil,
          chance_for(at, visits, first),
          trip,
          estimate,
        )
      }
    }
  }
}
