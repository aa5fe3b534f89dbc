// How a trip's plan comes to stay as it is, once its owner has left.
import ./care { Care, Plan }
import ./diary { Diary, Trip }
import ./forecast { Forecast, forecasts }
import ./seasons { Day }
import ./trip { plan_again, plan_for }

// The page needn't be open as the day of leaving ends. Instead this comes before each look at the
// diary and each change to it, so the first change after that day finds the diary as it was left.
pub fn settle(edit home: Diary, today: Day) {
  claim home.differs_only_in_trip(old home)
  claim (home.trip is none) == (old home.trip is none)
  claim if old home.trip is some(was) and home.trip is some(now) {
    now == Trip { ..was, plan: now.plan, is_answered: now.is_answered }
      and (now.plan is :fixed(_)) == (today > was.leaves)
      and (if today > was.leaves and was.plan is :fixed(_) { now == was })
      and if today > was.leaves and was.plan is :open {
        now.plan.cares() == plan_for(forecasts(old home), was, was.leaves)
      }
  }

  dates = home.trip else return
  if today <= dates.leaves { return home.set_plan(:open) }
  as_left = match dates.plan {
    :fixed(_) => return
    :open => forecasts(home)
    :unsaved => forecasts(home.rewound(today, dates.leaves))
  }

  home.set_plan(:fixed(plan_for(as_left, dates, dates.leaves)))
}

pub fn settled(take home: Diary, today: Day) -> Diary {
  var next = home
  settle(edit next, today)
  next
}

// A trip that has already begun is planned from today, and fixed at once. It carries on from any
// earlier plan in this settled diary that has the same day of leaving.
pub fn plan_trip(edit home: Diary, dates: Trip, today: Day) {
  claim home.pots == old home.pots
  claim home.trip is some(now)
    and now == Trip { ..dates, plan: now.plan }
    and if today <= dates.leaves {
      now.plan is :open
    } else {
      was = (old home.trips()).last_where(it => it.leaves == dates.leaves)?.plan else :open
      now.plan is :fixed(cares)
        and cares == plan_again(was.cares(), forecasts(old home), dates, today)
    }

  earlier = home.trips().last_where(it => it.leaves == dates.leaves)?.plan else :open
  plan: Plan = if today <= dates.leaves {
    :open
  } else {
    :fixed(plan_again(earlier.cares(), forecasts(home), dates, today))
  }

  home.set_trip(Trip { ..dates, plan }, today)
}

// The change would drop the trip that's under way, which began on this day.
pub data UnderWay { leaves: Day }

// Plans a trip in this settled diary, or forgets the one that's planned. If its owner has agreed to
// drop a trip that's under way, `agreed` is that one's day of leaving.
pub fn plan_or_forget(edit home: Diary, next: Trip?, agreed: Day?, today: Day) {
  claim fails
    == (old home.trip is some(was)
      and was.leaves < today < was.returns
      and next?.leaves != was.leaves
      and agreed != was.leaves)
  claim if fails { identical(home, old home) } else { home.trip?.leaves == next?.leaves }

  if home.trip is some(current) and current.is_under_way(today) {
    if next?.leaves != current.leaves and agreed != current.leaves {
      fail UnderWay { leaves: current.leaves }
    }
  }

  match next {
    some(dates) => plan_trip(edit home, dates, today)
    none => home.set_trip(none, today)
  }
}

// Ends a trip that's under way in this settled diary.
pub fn come_back(edit home: Diary, today: Day) {
  claim home.differs_only_in_trip(old home)
  claim if old home.trip is some(was) and was.is_under_way(today) {
    home.trip is some(now)
      and now == Trip { ..was, returns: today, plan: now.plan }
      and now.plan.cares() == was.plan.cares().map(it => it.before(today))
  } else {
    home.trip == old home.trip
  }

  dates = home.trip else return
  if not dates.is_under_way(today) { return }
  plan = Plan.fixed(dates.plan.cares().map(it => it.before(today)))
  home.set_trip(Trip { ..dates, returns: today, plan }, today)
}

// The plan that a settled diary's trip has today.
pub fn plan_on(today: Day, dates: Trip, all: [Forecast]) -> List<Care> {
  claim if dates.plan is :fixed(cares) { result == cares }

  if dates.plan is :fixed(cares) { cares } else { plan_for(all, dates, today) }
}
