// The list of a trip's waterings that's offered once its owner is back, and her answer to it.
import ./diary { Changed, Diary, Trip }
import ./pot { Entry, Pot }
import ./seasons { Day }
import ./trip { NamedCare }

// A trip whose list is waiting, and its position among the diary's trips.
pub data Welcome { key at: Size, trip: Trip }

// The lists that are waiting, with the oldest first.
pub fn waiting(home: Diary, today: Day) -> List<Welcome> {
  claim every it in result {
    home.trips().get(it.at) == it.trip and it.trip.returns <= today and not it.trip.is_answered
  }

  claim every at in 0..home.trips().size {
    is_waiting(home, home.trips(), at, today) == any it in result { it.at == at }
  }

  trips = home.trips()
  var lists = List<Welcome>()
  for at, trip in trips {
    if is_waiting(home, trips, at, today) { lists.push(Welcome { at, trip }) }
  }

  lists
}

fn is_waiting(home: Diary, trips: [Trip], at: Size, today: Day) -> Bool {
  trip = trips.get(at) else return false

  // A trip that was carried on from its day back hands its waterings to the longer trip's list.
  is_taken_over = trips[at + 1..].any(it => it.leaves == trip.leaves and it.returns <= today)
  trip.returns <= today
    and not trip.is_answered
    and not is_taken_over
    and trip.plan.cares().any(it => it.has_waterings() and home.pot_position(it.pot_id) is not none)
}

// Why a watering can't be recorded on a day.
pub type Obstacle = watered | repotted | later_entry

pub fn obstacle_on(day: Day, pot: Pot) -> Obstacle? {
  claim (result is none) == every it in pot.entries {
    it.day < day or (it.day == day and it.event is :checked(_, false))
  }

  if pot.entries.any(it => it.day == day and it.event.is_watering()) { return :watered }
  if pot.entries.any(it => it.day == day and it.event is :repotted(_, _)) { return :repotted }
  if pot.entries.any(it => it.day > day) { return :later_entry }
  none
}

pub data Watering { pot_id: Int, day: Day }

// A visit that counts as not made starts unticked, and one with an obstacle can't be ticked.
pub data Offer { key watering: Watering, label: Text, is_unmade: Bool, obstacle: Obstacle? }

pub data DayOffers { key day: Day, offers: List<Offer> }

// The plan's waterings by day, including the owner's as she left.
pub fn offers_for(plan: [NamedCare], trip: Trip) -> List<DayOffers> {
  claim every day in trip.leaves..trip.returns {
    offers_on(day, plan, trip).is_empty() or any it in result { it.day == day }
  }

  claim every it in result { it.offers == offers_on(it.day, plan, trip) }
  claim every at in 1..result.size { result[at - 1].day < result[at].day }

  var days = List<DayOffers>()
  for day in trip.leaves..trip.returns {
    offers = offers_on(day, plan, trip)
    if not offers.is_empty() { days.push(DayOffers { day, offers }) }
  }

  days
}

fn offers_on(day: Day, plan: [NamedCare], trip: Trip) -> List<Offer> {
  claim result.map(it => it.watering.pot_id)
    == plan
      .filter(it => it.care.visits.has(day) or (it.care.water_first and day == trip.leaves))
      .map(it => it.pot.id)
  claim every it in result { it.watering.day == day }
  claim every it in result {
    any named in plan {
      named.pot.id == it.watering.pot_id
        and it.is_unmade == (day > trip.leaves and named.pot.was_left_on(day))
    }
  }

  plan.filter_map(it => if it.care.waters_on(day, trip.leaves) {
    watering = Watering { pot_id: it.pot.id, day }
    is_unmade = trip.is_unmade_visit(it.pot, day)
    some(Offer { watering, label: it.label, is_unmade, obstacle: obstacle_on(day, it.pot) })
  } else {
    none
  })
}

pub data Written { pot_id: Int, entry: Entry }

// Records the ticked waterings, which come in order of date, and ends the list. If the list is no
// longer waiting, or any of them can no longer be recorded, nothing changes.
pub fn answer(edit home: Diary, seen: Welcome, ticked: [Watering], today: Day) -> List<Written> {
  claim if fails { identical(home, old home) }

  // It adds just the ticked waterings, and keeps every old entry.
  claim if succeeds {
    are_entries_for(ticked, result)
      and gains_written(old home, home, result)
      and gains_only_waterings(old home, home)
  }

  // A list is answered only once, and no pot gets a second watering on one day.
  claim if succeeds {
    (old home.trips()).get(seen.at)?.is_answered == false
      and home.trips().get(seen.at)?.is_answered == true
  }

  claim if succeeds {
    every it in ticked { not is_recorded(it, old home) }
  }

  claim if succeeds {
    every at in 0..ticked.size { not ticked[..at].has(ticked[at]) }
  }

  trips = home.trips()
  if trips.get(seen.at) != seen.trip or not is_waiting(home, trips, seen.at, today) {
    fail Changed {}
  }

  var next = copy home, written = List<Written>()
  for at, watering in ticked {
    invariant gains_written(home, next, written) and gains_only_waterings(home, next)
    invariant every it in ticked[..at] { is_recorded(it, next) and not is_recorded(it, home) }

    if not can_record(watering, seen.trip, next) { fail Changed {} }
    entry = next.record(watering.pot_id, watering.day, :watered)
    written.push(Written { pot_id: watering.pot_id, entry })
  }

  next.set_answered(seen.at, true)
  home = next
  written
}

spec fn are_entries_for(ticked: [Watering], written: [Written]) -> Bool {
  written.size == ticked.size and every at in 0..ticked.size {
    written[at].pot_id == ticked[at].pot_id
      and written[at].entry.day == ticked[at].day
      and written[at].entry.event == :watered
  }
}

spec fn gains_written(before: Diary, after: Diary, written: [Written]) -> Bool {
  after.pots.size == before.pots.size and every at in 0..before.pots.size {
    own = written.filter(it => before.pot_position(it.pot_id) == at)
    after.pots[at].entries == before.pots[at].entries + own.map(it => it.entry)
  }
}

// The pots and rooms are as they were, but for more entries of “Watered without feeling it”.
pub spec fn gains_only_waterings(before: Diary, after: Diary) -> Bool {
  after.rooms == before.rooms
    and after.hemisphere == before.hemisphere
    and after.pots.size == before.pots.size
    and every at in 0..before.pots.size { is_only_watered(before.pots[at], after.pots[at]) }
}

pub spec fn is_only_watered(before: Pot, after: Pot) -> Bool {
  pot.is_same_plant(before, after, before.planting.container)
    and before.entries.is_prefix_of(after.entries)
    and every at in before.entries.size..after.entries.size { after.entries[at].event == :watered }
}

spec fn is_recorded(watering: Watering, home: Diary) -> Bool {
  home.pot_position(watering.pot_id) is some(at)
    and any it in home.pots[at].entries { it.day == watering.day and it.event.is_watering() }
}

fn can_record(watering: Watering, trip: Trip, home: Diary) -> Bool {
  (pot_id, day) = (watering.pot_id, watering.day)
  trip.waters(pot_id, day)
    and home.pot_position(pot_id) is some(at)
    and obstacle_on(day, home.pots[at]) is none
}

// Takes back an answer. Another tab may have restored a diary that has some other trip there.
pub fn take_back(edit home: Diary, seen: Welcome, written: [Written]) {
  for it in reverse written { home.undo(it.pot_id, [it.entry]) }
  if home.trips().get(seen.at) == Trip { ..seen.trip, is_answered: true } {
    home.set_answered(seen.at, false)
  }
}
