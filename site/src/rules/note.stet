// What the sitter's note says.
import ./diary { Trip }
import ./seasons { Day }
import ./trip { NamedCare }

pub data Visit { key day: Day, pots: List<Text> }

// The days on which the sitter has to come, each with its pots and where they stand.
pub fn visits_for(plan: [NamedCare], trip: Trip) -> List<Visit> {
  claim never panics
  claim terminates

  // Every visit that the plan has during the trip is in the note.
  claim every it in plan {
    every day in it.care.visits {
      if trip.leaves <= day < trip.returns { is_in_note(result, day, it.label) }
    }
  }

  // A day names just the pots that the plan has for it, once each, and no day is without one.
  claim every visit in result {
    not visit.pots.is_empty()
      and visit.pots == plan.filter(it => it.care.visits.has(visit.day)).map(it => it.label)
  }

  // The days are in order, and none comes twice.
  claim every at in 1..result.size { result[at - 1].day < result[at].day }

  var visits = List<Visit>()
  for day in trip.leaves..trip.returns {
    pots = plan.filter_map(it => if it.care.visits.has(day) { some(it.label) } else { none })
    if not pots.is_empty() { visits.push(Visit { day, pots }) }
  }

  visits
}

pub spec fn is_in_note(note: [Visit], day: Int, label: Str) -> Bool {
  any visit in note { visit.day == day and visit.pots.has(label) }
}

// Whether the note can say so. It can't while a pot has no plan, or needs a sitter and gets no
// visit.
pub fn others_need_nothing(plan: [NamedCare]) -> Bool {
  claim result == every it in plan {
    not it.care.needs_dates_checked and (it.care.visits.size > 0 or it.care.dry.size == 0)
  }

  not plan.any(
    it => it.care.needs_dates_checked or (it.care.needs_sitter() and it.care.visits.is_empty())
  )
}
