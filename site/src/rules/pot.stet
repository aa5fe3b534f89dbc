// A pot, and the entries that have been written about it.
import json { Json }
import ./guide { Climate, Container, Planting }
import ./seasons { Day }

pub table Feel | label: Str {
  wet          | "Wet"
  damp         | "Damp"
  dry          | "Dry"
}

pub type Event =
  // The feel is how the soil was before any watering.
  | checked(feel: Feel, was_watered: Bool)
  // It was watered by someone who didn't feel the soil, such as a sitter.
  | watered
  | repotted(from: Container, to: Container)

pub fn Event.is_watering(self) -> Bool { self is :watered | :checked(_, true) }

// An entry keeps the climate that the pot stood in, so that it means the same after a move.
pub data Entry {
  key id: Int,
  day: Day,
  climate: Climate,
  event: Event,
  // This marks a check that isn't timed, because a watering during a trip may have gone unrecorded.
  is_after_trip: Bool = false,
}

// Few entries are marked, and the browser's storage is small.
pub Entry is Json { omits_defaults = true }

// Whether a new check is to be marked. marks.stet has the reasons.
pub type Mark = unmarked | after_trip

// Only a check takes a mark.
pub fn Entry.new(id: Int, day: Day, climate: Climate, event: Event, mark: Mark) -> Entry {
  Entry { id, day, climate, event, is_after_trip: event is :checked(_, _) and mark == :after_trip }
}

// A mark passes from one check to the next, until the pot is watered or repotted.
pub fn Entry.passes_on_a_mark(self) -> Bool { @is_after_trip and @event is :checked(_, false) }

// This leaves out what deleting another entry can change: a check's mark, and a repotting's former
// container.
fn Entry.as_entered(self) -> Entry {
  // Nothing else is hidden, so one entry can't be taken for another.
  claim result.id == @id and result.day == @day and result.climate == @climate
  claim result.event == @event
    or (@event is :repotted(_, was) and result.event is :repotted(_, now) and now == was)

  event: Event = if @event is :repotted(_, to) { :repotted(to, to) } else { @event }
  Entry { ..self, event, is_after_trip: false }
}

pub type Pot {
  pub readonly id: Int,
  pub name: Text,
  pub room_id: Int,
  pub planting: Planting,
  pub readonly entries: List<Entry>,
}
  // The entries are in order of date.
  claim every at in 1..@entries.size { @entries[at - 1].day <= @entries[at].day }

pub Pot is Json

pub fn Pot.new(id: Int, name: Str, room_id: Int, planting: Planting) -> Pot {
  Pot { id, name, room_id, planting, entries: [] }
}

// All that can be edited about a pot.
pub data Details { name: Text, room_id: Int, planting: Planting }

pub fn Pot.details(self) -> Details {
  Details { name: @name, room_id: @room_id, planting: @planting }
}

pub fn Pot.last_watered(self) -> Day? {
  // It's the latest date of any watering.
  spec waterings = @entries.filter(it => it.event is :watered | :checked(_, true))
  claim result == waterings.last()?.day
  claim every it in waterings { result is some(latest) and it.day <= latest }

  @entries.last_where(entry => entry.event.is_watering())?.day
}

// The pot was felt on this day and not watered, so a sitter's visit on it counts as not made.
pub fn Pot.was_left_on(self, day: Day) -> Bool {
  claim result
    == (@entries.any(it => it.day == day and it.event is :checked(_, false))
      and @entries.all(it => it.day != day or it.event is not :watered | :checked(_, true)))

  events = @entries.filter(it => it.day == day).map(it => it.event)
  events.any(it => it is :checked(_, false)) and not events.any(it => it.is_watering())
}

// An entry can't go at the end if it's dated before the pot's latest one.
pub data OutOfOrder { latest: Day }

// Every old entry stays, even after a repotting, and only a repotting changes anything else.
pub spec fn gains_entry(before: Pot, after: Pot, entry: Entry) -> Bool {
  container = if entry.event is :repotted(_, to) { to } else { before.planting.container }
  after.entries == before.entries + [entry] and is_same_plant(before, after, container)
}

pub spec fn is_same_plant(before: Pot, after: Pot, container: Container) -> Bool {
  after.planting == Planting { kind: before.planting.kind, container }
    and after.id == before.id
    and after.room_id == before.room_id
    and after.name == before.name
}

pub fn Pot.record(edit self, entry: Entry) {
  claim fails == ((old @entries).last() is some(latest) and entry.day < latest.day)
  claim if fails { identical(self, old self) }

  claim if succeeds { gains_entry(old self, self, entry) }

  // Checking a pot without watering it leaves its last watering date alone.
  claim if entry.event is :checked(_, false) | :repotted(_, _) {
    @last_watered() == old @last_watered()
  }

  claim if succeeds and entry.event is :checked(_, true) | :watered { @last_watered() == entry.day }

  if @entries.last() is some(latest) and entry.day < latest.day {
    fail OutOfOrder { latest: latest.day }
  }

  if entry.event is :repotted(_, container) { @planting.container = container }
  @entries.push(entry)
}

// Given today, this says whether the pot has an entry in the future.
pub fn Pot.has_entry_after(self, day: Int) -> Bool {
  claim result == @entries.any(it => it.day > day)

  @entries.last() is some(latest) and latest.day > day
}

// A pot's entries just after a forgotten one was added, and the position of that one.
pub data Insertion { entries: List<Entry>, at: Size } where at < entries.size

pub fn Insertion.entry(self) -> read Entry { @entries[@at] }

// The pot has one more entry, and is otherwise as it was.
pub spec fn gains_insertion(before: Pot, after: Pot, made: Insertion) -> Bool {
  after.entries == made.entries
    and after.entries[..made.at] + after.entries[made.at + 1..] == before.entries
    and is_same_plant(before, after, before.planting.container)
}

// The new entry comes after just those of its own day or earlier, in its neighbor's kind of room.
pub spec fn is_in_its_place(made: Insertion) -> Bool {
  (entry, earlier, later) = (made.entry(), made.entries[..made.at], made.entries[made.at + 1..])
  next = later.first() else return false
  earlier.all(it => it.day <= entry.day)
    and later.all(it => it.day > entry.day)
    and entry.climate == (earlier.last()?.climate else next.climate)
}

// The position for a new entry on this day.
pub fn Pot.place_for(self, day: Day) -> Size { @entries.partition_point(it => it.day <= day) }

// Puts a forgotten check or watering among the later entries.
pub fn Pot.insert(edit self, id: Int, day: Day, event: Event, mark: Mark) -> Insertion {
  require @has_entry_after(day) and event is not :repotted(_, _)
  claim gains_insertion(old self, self, result) and is_in_its_place(result)
  claim result.entry().id == id and result.entry().day == day and result.entry().event == event
  claim result.entry().is_after_trip == (event is :checked(_, _) and mark == :after_trip)

  // Checking a pot without watering it leaves its last watering date alone.
  claim if event is :checked(_, false) { @last_watered() == old @last_watered() }
  claim if event.is_watering() { @last_watered() == max(day, old @last_watered() else day) }

  at = @place_for(day)
  climate = @entries[..at].last()?.climate else @entries[at].climate
  @entries.insert(at, Entry(id, day, climate, event, mark))
  Insertion { entries: @entries, at }
}

// Every other entry stays. If the lost one is a repotting, its former container passes to the next
// repotting, or back to the plant if there's none. Marks pass on across the gap, and nothing else
// changes.
pub spec fn loses_entry(before: Pot, after: Pot, entry: Entry) -> Bool {
  at = before.entries.find_last_where(it => it.as_entered() == entry.as_entered())
    else return identical(after, before)
  rest = before.entries[..at] + before.entries[at + 1..]
  :repotted(former, _) = before.entries[at].event
    else return are_marked_on(rest, after.entries, at)
      and is_same_plant(before, after, before.planting.container)

  gap = rest[at..].find_where(it => it.event is :repotted(_, _))
    else return are_marked_on(rest, after.entries, at) and is_same_plant(before, after, former)

  next = at + gap
  rest[next].event is :repotted(_, to)
    and are_marked_on(
      rest[..next] + [Entry { ..rest[next], event: :repotted(former, to) }] + rest[next + 1..],
      after.entries,
      at,
    )
    and is_same_plant(before, after, before.planting.container)
}

// The entries are the same, except that from this position on, each has any mark that's passed to
// it.
spec fn are_marked_on(before: [Entry], after: [Entry], from: Int) -> Bool {
  after.size == before.size and every at in 0..after.size {
    is_passed =
      at >= max(from, 1) and after[at - 1].passes_on_a_mark() and before[at].event is :checked(_, _)
    after[at] == Entry { ..before[at], is_after_trip: before[at].is_after_trip or is_passed }
  }
}

// Takes back an entry, if it's still there. The id alone wouldn't do to find it, since another tab
// may have restored a backup in which that means some other entry.
pub fn Pot.erase(edit self, entry: Entry) {
  claim loses_entry(old self, self, entry)

  // So every other entry says what it did.
  spec was = entered(old @entries)
  claim if was.find_last_where(it => it == entry.as_entered()) is some(lost) {
    entered(@entries) == was[..lost] + was[lost + 1..]
  } else {
    entered(@entries) == was
  }

  at = @entries.find_last_where(it => it.as_entered() == entry.as_entered()) else return
  if @entries.remove(at).event is :repotted(former, _) {
    match @entries[at..].find_where(later => later.event is :repotted(_, _)) {
      some(gap) => if edit @entries[at + gap].event is :repotted(from, _) { from = former }
      none => @planting.container = former
    }
  }

  pass_marks_on(edit @entries, at)
}

// Once the watering that ended a run of marked checks is gone, the checks after it join that run.
fn pass_marks_on(edit entries: List<Entry>, from: Size) {
  claim are_marked_on(old entries, entries, from)
  claim entered(entries) == entered(old entries)

  for at in max(from, 1)..entries.size {
    if entries[at - 1].passes_on_a_mark() and entries[at].event is :checked(_, _) {
      entries[at].is_after_trip = true
    }
  }
}

pub spec fn gains_entries(before: Pot, after: Pot, written: [Entry]) -> Bool {
  repotting = written.last_where(it => it.event is :repotted(_, _))?.event
  container = if repotting is some(:repotted(_, to)) { to } else { before.planting.container }
  after.entries == before.entries + written and is_same_plant(before, after, container)
}

// The written entries go, and any others stay in their order, even those that were recorded since.
pub spec fn loses_entries(before: Pot, after: Pot, written: [Entry]) -> Bool {
  entries_besides(after, written) == entries_besides(before, written)
    and are_gone(before, after, written)
    and is_same_plant(before, after, after.planting.container)
    and if ends_with(before, written) { is_rolled_back(before, after, written) }
}

spec fn entered(entries: [Entry]) -> [Entry] { entries.map(it => it.as_entered()) }

spec fn entries_besides(pot: Pot, written: [Entry]) -> [Entry] {
  entered(pot.entries).filter(it => not entered(written).has(it))
}

spec fn are_gone(before: Pot, after: Pot, written: [Entry]) -> Bool {
  every entry in written {
    copies_in(after, entry) <= max(0, copies_in(before, entry) - 1)
  }
}

spec fn copies_in(pot: Pot, entry: Entry) -> Int {
  entered(pot.entries).count(it => it == entry.as_entered())
}

spec fn ends_with(pot: Pot, written: [Entry]) -> Bool {
  written.size <= pot.entries.size and pot.entries[pot.entries.size - written.size..] == written
}

// The last entries are gone, and the plant is in the container that it had before them.
spec fn is_rolled_back(before: Pot, after: Pot, written: [Entry]) -> Bool {
  repotting = written.first_where(it => it.event is :repotted(_, _))?.event
  container = if repotting is some(:repotted(from, _)) { from } else { before.planting.container }
  after.entries + written == before.entries and after.planting.container == container
}

// Takes back entries that were recorded together.
pub fn Pot.undo(edit self, written: [Entry]) {
  claim loses_entries(old self, self, written)

  for at, entry in reverse written {
    invariant entries_besides(self, written) == entries_besides(old self, written)
    invariant every other in written { copies_in(self, other) <= copies_in(old self, other) }
    invariant if ends_with(old self, written) { is_rolled_back(old self, self, written[at..]) }

    @erase(entry)
  }
}

// Takes back a forgotten entry. If the entries have changed since, it's deleted as any other is.
// Otherwise no mark is passed on, since an edited backup may have had a check without one there.
pub fn Pot.undo_insertion(edit self, made: Insertion) {
  claim loses_insertion(old self, self, made)

  if @entries == made.entries { _ = @entries.remove(made.at) } else { @erase(made.entry()) }
}

pub spec fn loses_insertion(before: Pot, after: Pot, made: Insertion) -> Bool {
  if before.entries == made.entries {
    gains_insertion(after, before, made)
  } else {
    loses_entry(before, after, made.entry())
  }
}
