// The whole diary, and the only ways in which it can change.
import json { Json }
import ./care { Plan }
import ./guide { Climate, Planting }
import ./pot { Details, Entry, Event, Insertion, Mark, Pot }
import ./seasons { Day, Hemisphere }
import ./weekdays { Weekday }

pub data Room { key id: Int, name: Text, climate: Climate }

// A forecast for longer than this would be no use to a sitter.
pub const max_trip_days = 120

// The owner can water on the day that she leaves, and on the day that she returns.
pub data Trip {
  leaves: Day,
  returns: Day,
  sitter_days: List<Weekday> = weekdays.every_day,
  plan: Plan = :unsaved,
  // Its “Welcome back” list has been recorded or skipped.
  is_answered: Bool = false,
} where leaves < returns <= leaves + max_trip_days

pub fn Trip.is_under_way(self, today: Day) -> Bool { @leaves < today < @returns }

pub fn Trip.has_sitter_on(self, day: Int) -> Bool { @sitter_days.has(weekdays.weekday_of(day)) }

pub fn Trip.waters(self, pot_id: Int, day: Day) -> Bool {
  @plan.cares().any(it => it.pot_id == pot_id and it.waters_on(day, @leaves))
}

// Whether the plan's watering on this day counts as not made. The owner's own always counts, since
// she may feel the soil earlier on the day that she leaves.
pub fn Trip.is_unmade_visit(self, pot: Pot, day: Day) -> Bool {
  day > @leaves and pot.was_left_on(day)
}

// The lists have no defaults, so that some other JSON file can't pass for an empty diary.
pub type Diary {
  pub readonly rooms: List<Room>,
  pub readonly pots: List<Pot>,
  pub hemisphere: Hemisphere = :north,
  pub readonly trip: Trip? = none,
  past_trips: List<Trip> = [],
  pub is_example: Bool = false,
  next_id: Int,
}
  // Every pot stands in a room, so none can drop off the page.
  // allow(slow-guard): a home has only a few rooms.
  claim every pot in @pots { @rooms.any(room => room.id == pot.room_id) }
  // Only deleting or undoing an entry, or removing its pot, can lose or change it. New entries go
  // at the end, apart from those of `insert`, whose own claim is that it keeps all the others.
  claim every pub method except [erase, undo, undo_insertion, remove_pot, insert] {
    keeps_entries(old @pots, @pots)
  }
  // A past trip is never lost, since a pot may still be asking for a watering from it.
  claim every pub method { keeps_trips(old @past_trips, @past_trips) }
  // No entry or edit changes a trip, or the plan that's saved with it.
  claim every pub method except [set_trip, set_plan, set_answered] {
    @trip == old @trip and @past_trips == old @past_trips
  }
  // No two pots come to share an id, so a tap can't land on the wrong one.
  claim every pub method {
    if have_own_ids(old @pots, old @next_id) { have_own_ids(@pots, @next_id) }
  }

pub Diary is Json

spec fn keeps_entries(before: [Pot], after: [Pot]) -> Bool {
  every was in before {
    any now in after { now.id == was.id and was.entries.is_prefix_of(now.entries) }
  }
}

// All that can change about a past trip is whether its list has been answered.
spec fn keeps_trips(before: [Trip], after: [Trip]) -> Bool {
  before.size <= after.size and every at in 0..before.size {
    after[at] == Trip { ..before[at], is_answered: after[at].is_answered }
  }
}

spec fn have_own_ids(pots: [Pot], next_id: Int) -> Bool {
  every at in 0..pots.size {
    pots[at].id < next_id and every earlier in 0..at { pots[earlier].id != pots[at].id }
  }
}

// Nothing in the diary differs, except perhaps the pot at this position.
spec fn Diary.differs_only_at(self, before: Diary, at: Int) -> Bool {
  @has_same_settings(before)
    and @rooms == before.rooms
    and @pots.size == before.pots.size
    and every other in 0..@pots.size { other == at or identical(@pots[other], before.pots[other]) }
}

spec fn Diary.has_same_settings(self, before: Diary) -> Bool {
  @hemisphere == before.hemisphere
    and @trip == before.trip
    and @past_trips == before.past_trips
    and @is_example == before.is_example
}

// Nothing in the diary differs, except perhaps the trip that was planned last.
pub spec fn Diary.differs_only_in_trip(self, before: Diary) -> Bool {
  identical(self, Diary { ..before, trip: @trip })
}

// The pot or the room has been removed, as may happen in another tab.
pub data Gone {}

// The pot or the room is no longer as it was when its form was opened.
pub data Changed {}

pub fn Diary.new() -> Diary { Diary { rooms: [], pots: [], next_id: 1 } }

pub fn Diary.pot_position(self, id: Int) -> Size? {
  claim if result is some(at) { @pots.get(at)?.id == id } else { @pots.all(pot => pot.id != id) }

  @pots.find_where(pot => pot.id == id)
}

pub fn Diary.room_of(self, pot: Pot) -> read Room {
  claim result.id == pot.room_id and @rooms.has(result)

  @rooms.first_where(room => room.id == pot.room_id) else panic("every pot stands in a room")
}

pub fn Diary.pots_in(self, room_id: Int) -> Size { @pots.count(pot => pot.room_id == room_id) }

fn Diary.has_room(self, id: Int) -> Bool { @rooms.any(room => room.id == id) }

fn Diary.new_id(edit self) -> Int {
  @next_id += 1
  @next_id - 1
}

// The past trips, and then the one that was planned last, which may be over too.
pub fn Diary.trips(self) -> List<Trip> {
  if @trip is some(latest) { @past_trips + [latest] } else { @past_trips }
}

// Plans a trip, or forgets the one that's planned.
pub fn Diary.set_trip(edit self, next: Trip?, today: Day) {
  claim identical(self, Diary { ..old self, trip: next, past_trips: @past_trips })

  // A trip that's over is kept. One that's dropped before its day back never happened.
  spec is_over = old @trip is some(dropped) and today >= dropped.returns
  claim @past_trips == if is_over { old @trips() } else { old @past_trips }

  if @trip is some(last) and last.returns <= today { @past_trips.push(last) }
  @trip = next
}

// A new plan has a new list to answer.
pub fn Diary.set_plan(edit self, take plan: Plan) {
  claim @differs_only_in_trip(old self)
  claim @trip == (old @trip).map(it => Trip { ..it, plan, is_answered: false })

  if edit @trip is some(current) { (current.plan, current.is_answered) = (plan, false) }
}

// The position is the trip's in `trips`, which it keeps once it's over.
pub fn Diary.set_answered(edit self, at: Size, is_answered: Bool) {
  require at < @trips().size
  claim identical(self, Diary { ..old self, trip: @trip, past_trips: @past_trips })
  claim @trips().size == old @trips().size
  claim every position, was in old @trips() {
    @trips()[position] == if position == at { Trip { ..was, is_answered } } else { was }
  }

  if at < @past_trips.size {
    @past_trips[at].is_answered = is_answered
  } else if edit @trip is some(latest) {
    latest.is_answered = is_answered
  }
}

// The diary without its entries dated after an earlier day. A pot with one in the future is left
// as it is, since its dates don't say when they were written.
pub fn Diary.rewound(self, today: Day, earlier: Day) -> Diary {
  var past = copy self
  for edit pot in past.pots {
    if not pot.has_entry_after(today) { pot.undo(pot.entries.filter(it => it.day > earlier)) }
  }

  past
}

pub fn Diary.add_room(edit self, name: Str, climate: Climate) -> Int {
  claim @rooms == old @rooms + [Room { id: result, name, climate }] and @pots == old @pots

  id = @new_id()
  @rooms.push(Room { id, name, climate })
  id
}

// An edit replaces only what its author had seen.
pub fn Diary.change_room(edit self, seen: Room, name: Str, climate: Climate) {
  claim succeeds == (old @rooms).has(seen)
  claim if fails { identical(self, old self) }
  claim @pots == old @pots and @has_same_settings(old self)
  claim if (old @rooms).find(seen) is some(position) {
    @rooms
      == (old @rooms)[..position]
        + [Room { id: seen.id, name, climate }]
        + (old @rooms)[position + 1..]
  }

  at = @rooms.find(seen) else fail Changed {}
  @rooms[at] = Room { id: seen.id, name, climate }
}

// A room that still has pots in it stays.
pub fn Diary.remove_room(edit self, id: Int) {
  claim @pots == old @pots
  claim @rooms == (old @rooms).filter(room => room.id != id or @pots.any(pot => pot.room_id == id))

  if @pots_in(id) == 0 { @rooms.retain(room => room.id != id) }
}

pub fn Diary.add_pot(edit self, name: Str, room_id: Int, planting: Planting) -> Int {
  claim succeeds == @rooms.any(room => room.id == room_id)
  claim if succeeds { @pots == old @pots + [Pot(result, name, room_id, planting)] }

  if not @has_room(room_id) { fail Gone {} }
  id = @new_id()
  @pots.push(Pot(id, name, room_id, planting))
  id
}

// This corrects a pot's details. Unlike a repotting, it keeps the evidence.
pub fn Diary.describe_pot(edit self, id: Int, seen: Details, details: Details) {
  // An edit replaces only what its author had seen.
  spec is_as_seen = old @pot_position(id) is some(found) and (old @pots)[found].details() == seen
  claim succeeds == (is_as_seen and @rooms.any(room => room.id == details.room_id))
  claim if fails { identical(self, old self) }
  claim if succeeds and old @pot_position(id) is some(position) {
    @differs_only_at(old self, position)
      and @pots[position].entries == (old @pots)[position].entries
      and @pots[position].id == id
      and @pots[position].name == details.name
      and @pots[position].room_id == details.room_id
      and @pots[position].planting == details.planting
  }

  at = @pot_position(id) else fail Gone {}
  if @pots[at].details() != seen { fail Changed {} }
  if not @has_room(details.room_id) { fail Gone {} }
  @pots[at].name = details.name
  @pots[at].room_id = details.room_id
  @pots[at].planting = details.planting
}

// Puts a pot on a room's shelf, before another pot or else at the end.
pub fn Diary.move_pot(edit self, id: Int, room_id: Int, before: Int? = none) {
  claim @pots.size == old @pots.size
  claim succeeds == (old @pot_position(id) is not none and @rooms.any(room => room.id == room_id))
  claim if fails { identical(self, old self) }
  claim @rooms == old @rooms and @has_same_settings(old self)

  // Only its room changes, and the other pots stay as they were and in their order.
  claim if succeeds and old @pot_position(id) is some(from) {
    any to in 0..@pots.size {
      is_moved((old @pots)[from], @pots[to], room_id)
        and @pots[..to] + @pots[to + 1..] == (old @pots)[..from] + (old @pots)[from + 1..]
        and @pots[..to].all(pot => pot.id != before)
        and (to + 1 == @pots.size or @pots[to + 1].id == before)
    }
  }

  at = @pot_position(id) else fail Gone {}
  if not @has_room(room_id) { fail Gone {} }
  var moved = @pots.remove(at)
  moved.room_id = room_id
  @pots.insert(@pots.find_where(pot => pot.id == before) else @pots.size, moved)
}

spec fn is_moved(before: Pot, after: Pot, room_id: Int) -> Bool {
  after.room_id == room_id
    and after.id == before.id
    and after.name == before.name
    and after.planting == before.planting
    and after.entries == before.entries
}

pub fn Diary.remove_pot(edit self, id: Int) {
  claim identical(self, Diary { ..old self, pots: @pots })
  claim @pots == (old @pots).filter(pot => pot.id != id)

  @pots.retain(pot => pot.id != id)
}

// The pot at this position has one more entry, and nothing else has changed.
pub spec fn gains_entry(before: Diary, after: Diary, at: Int, entry: Entry) -> Bool {
  0 <= at < before.pots.size
    and after.differs_only_at(before, at)
    and pot.gains_entry(before.pots[at], after.pots[at], entry)
}

// The pot is still there, and has no entry after this day.
pub spec fn Diary.accepts(self, pot_id: Int, day: Day) -> Bool {
  @pot_position(pot_id) is some(at) and (@pots[at].entries.last()?.day else 0) <= day
}

// Adds an entry at the end. If it's a check, it gets the mark, which marks.stet decides.
pub fn Diary.record(
  edit self,
  pot_id: Int,
  day: Day,
  event: Event,
  mark: Mark = :unmarked,
) -> Entry {
  claim succeeds == old @accepts(pot_id, day)
  claim if fails { identical(self, old self) }
  claim if succeeds and old @pot_position(pot_id) is some(position) {
    result == Entry {
      id: result.id,
      day,
      climate: old @room_of(@pots[position]).climate,
      event,
      is_after_trip: event is :checked(_, _) and mark == :after_trip,
    } and gains_entry(old self, self, position, result)
  }

  at = @pot_position(pot_id) else fail Gone {}
  entry = Entry(@next_id, day, @room_of(@pots[at]).climate, event, mark)
  @pots[at].record(entry)
  @next_id += 1
  entry
}

pub fn Diary.erase(edit self, pot_id: Int, entry: Entry) {
  claim if old @pot_position(pot_id) is some(position) {
    @differs_only_at(old self, position)
      and pot.loses_entry((old @pots)[position], @pots[position], entry)
  } else {
    identical(self, old self)
  }

  at = @pot_position(pot_id) else return
  @pots[at].erase(entry)
}

// Records what one press of a button says, such as a repotting and the watering after it.
pub fn Diary.record_all(
  edit self,
  pot_id: Int,
  day: Day,
  events: [Event],
  mark: Mark = :unmarked,
) -> List<Entry> {
  claim succeeds == (events.is_empty() or old @accepts(pot_id, day))
  claim if fails { identical(self, old self) }
  claim if succeeds {
    result.map(it => it.event) == events and result.all(it => it.day == day)
  }

  claim if succeeds and old @pot_position(pot_id) is some(position) {
    gains_entries(old self, self, position, result)
  }

  claim if succeeds {
    result.all(it => it.is_after_trip == (it.event is :checked(_, _) and mark == :after_trip))
  }

  var written = List<Entry>()
  for event in events { written.push(@record(pot_id, day, event, mark: mark)) }

  written
}

pub spec fn gains_entries(before: Diary, after: Diary, at: Int, written: [Entry]) -> Bool {
  0 <= at < before.pots.size
    and after.differs_only_at(before, at)
    and pot.gains_entries(before.pots[at], after.pots[at], written)
}

// Takes back what record_all returned.
pub fn Diary.undo(edit self, pot_id: Int, written: [Entry]) {
  claim if old @pot_position(pot_id) is some(position) {
    @differs_only_at(old self, position)
      and pot.loses_entries((old @pots)[position], @pots[position], written)
  } else {
    identical(self, old self)
  }

  at = @pot_position(pot_id) else return
  @pots[at].undo(written)
}

// The pot is still there, and has an entry after this day.
pub fn Diary.has_entry_after(self, pot_id: Int, day: Day) -> Bool {
  @pot_position(pot_id) is some(at) and @pots[at].has_entry_after(day)
}

// This pot has one more entry among its others, and nothing else has changed.
pub spec fn gains_insertion(before: Diary, after: Diary, pot_id: Int, made: Insertion) -> Bool {
  before.pot_position(pot_id) is some(at)
    and after.differs_only_at(before, at)
    and pot.gains_insertion(before.pots[at], after.pots[at], made)
}

// Puts a forgotten check or watering in its place.
pub fn Diary.insert(edit self, pot_id: Int, day: Day, event: Event, mark: Mark) -> Insertion {
  require @has_entry_after(pot_id, day) and event is not :repotted(_, _)
  claim gains_insertion(old self, self, pot_id, result)
  claim pot.is_in_its_place(result)
  claim result.entry().day == day and result.entry().event == event
  claim result.entry().is_after_trip == (event is :checked(_, _) and mark == :after_trip)

  at = @pot_position(pot_id) else panic("a pot that has an entry is still there")
  id = @new_id()
  @pots[at].insert(id, day, event, mark)
}

// Takes back what insert returned.
pub fn Diary.undo_insertion(edit self, pot_id: Int, made: Insertion) {
  claim if old @pot_position(pot_id) is some(position) {
    @differs_only_at(old self, position)
      and pot.loses_insertion((old @pots)[position], @pots[position], made)
  } else {
    identical(self, old self)
  }

  at = @pot_position(pot_id) else return
  @pots[at].undo_insertion(made)
}

// Whether every id is used once, and won't be given out again. A file that was edited may fail
// this.
pub fn Diary.has_sound_ids(self) -> Bool {
  // A diary that passes keeps its pots apart from then on, and has ids for a lifetime of entries.
  claim if result { @next_id + 1_000_000_000 <= Int.max_value() }
  claim if result { have_own_ids(@pots, @next_id) }

  entry_ids = @pots.flat_map(pot => pot.entries.map(entry => entry.id))
  ids = @rooms.map(room => room.id) + @pots.map(pot => pot.id) + entry_ids
  are_sound(ids, @next_id)
    and @trips().all(it => are_sound(it.plan.cares().map(care => care.pot_id), @next_id))
    and @next_id <= Int.max_value() / 2
}

fn are_sound(ids: [Int], next_id: Int) -> Bool {
  Set.of(ids).size == ids.size and ids.all(id => id < next_id)
}
