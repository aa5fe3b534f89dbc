// The whole diary, and the only ways in which it can change.
import json { Json }
import ./guide { Climate, Planting }
import ./pot { Entry, Event, Pot }
import ./seasons { Day, Hemisphere }

pub data Room { key id: Int, name: Text, climate: Climate }

// A forecast for longer than this would be no use to a sitter.
pub const max_trip_days = 120

// The owner can water on the day that she leaves, and on the day that she returns.
pub data Trip { leaves: Day, returns: Day } where leaves < returns <= leaves + max_trip_days

// The lists have no defaults, so that some other JSON file can't pass for an empty diary.
pub type Diary {
  pub readonly rooms: List<Room>,
  pub readonly pots: List<Pot>,
  pub hemisphere: Hemisphere = :north,
  pub trip: Trip? = none,
  pub is_example: Bool = false,
  next_id: Int,
}
  // Every pot stands in a room, so none can drop off the page.
  // allow(slow-guard): a home has only a few rooms.
  claim every pot in @pots { @rooms.any(room => room.id == pot.room_id) }

pub Diary is Json

// The pot or the room has been removed, as may happen in another tab.
pub data Gone {}

pub fn Diary.new() -> Diary { Diary { rooms: [], pots: [], next_id: 1 } }

pub fn Diary.pot_position(self, id: Int) -> Size? { @pots.find_where(pot => pot.id == id) }

pub fn Diary.room_of(self, pot: Pot) -> read Room {
  claim result.id == pot.room_id and @rooms.has(result)

  @rooms.first_where(room => room.id == pot.room_id) else panic("every pot stands in a room")
}

pub fn Diary.pots_in(self, room_id: Int) -> Size { @pots.count(pot => pot.room_id == room_id) }

fn Diary.has_room(self, id: Int) -> Bool { @rooms.any(room => room.id == id) }

fn Diary.new_id(edit self) -> Int {
  @next_id += 1
  @next_id - 1
}

pub fn Diary.add_room(edit self, name: Str, climate: Climate) -> Int {
  id = @new_id()
  @rooms.push(Room { id, name, climate })
  id
}

pub fn Diary.change_room(edit self, id: Int, name: Str, climate: Climate) {
  at = @rooms.find_where(room => room.id == id) else fail Gone {}
  @rooms[at] = Room { id, name, climate }
}

// A room that still has pots in it stays.
pub fn Diary.remove_room(edit self, id: Int) {
  if @pots_in(id) == 0 { @rooms.retain(room => room.id != id) }
}

pub fn Diary.add_pot(edit self, name: Str, room_id: Int, planting: Planting) -> Int {
  if not @has_room(room_id) { fail Gone {} }
  id = @new_id()
  @pots.push(Pot(id, name, room_id, planting))
  id
}

// This corrects a pot's details. Unlike a repotting, it keeps the evidence.
pub fn Diary.describe_pot(edit self, id: Int, name: Str, room_id: Int, planting: Planting) {
  at = @pot_position(id) else fail Gone {}
  if not @has_room(room_id) { fail Gone {} }
  @pots[at].name = name
  @pots[at].room_id = room_id
  @pots[at].planting = planting
}

// Puts a pot on a room's shelf, before another pot or else at the end.
pub fn Diary.move_pot(edit self, id: Int, room_id: Int, before: Int? = none) {
  claim @pots.size == old @pots.size

  at = @pot_position(id) else fail Gone {}
  if not @has_room(room_id) { fail Gone {} }
  var moved = @pots.remove(at)
  moved.room_id = room_id
  @pots.insert(@pots.find_where(pot => pot.id == before) else @pots.size, moved)
}

pub fn Diary.remove_pot(edit self, id: Int) { @pots.retain(pot => pot.id != id) }

// The pot at this position has one more entry, and nothing else that a forecast reads has changed.
pub spec fn gains_entry(before: Diary, after: Diary, at: Int, entry: Entry) -> Bool {
  0 <= at < before.pots.size
    and after.pots.size == before.pots.size
    and after.rooms == before.rooms
    and after.hemisphere == before.hemisphere
    and pot.gains_entry(before.pots[at], after.pots[at], entry)
    and every other in 0..before.pots.size {
      other == at or identical(after.pots[other], before.pots[other])
    }
}

// Returns the new entry's id.
pub fn Diary.record(edit self, pot_id: Int, day: Day, event: Event) -> Int {
  claim succeeds
    == (old @pot_position(pot_id) is some(found)
      and ((old @pots)[found].entries.last()?.day else 0) <= day)
  claim if fails { identical(self, old self) }
  claim if succeeds and old @pot_position(pot_id) is some(position) {
    entry = Entry { id: result, day, climate: old @room_of(@pots[position]).climate, event }
    gains_entry(old self, self, position, entry)
  }

  at = @pot_position(pot_id) else fail Gone {}
  climate = @room_of(@pots[at]).climate
  @pots[at].record(Entry { id: @next_id, day, climate, event })
  @new_id()
}

pub fn Diary.erase(edit self, pot_id: Int, entry_id: Int) {
  at = @pot_position(pot_id) else return
  @pots[at].erase(entry_id)
}

// Whether every id is used once, and won't be given out again. A file that was edited may fail
// this.
pub fn Diary.has_sound_ids(self) -> Bool {
  entry_ids = @pots.flat_map(pot => pot.entries.map(entry => entry.id))
  ids = @rooms.map(room => room.id) + @pots.map(pot => pot.id) + entry_ids
  Set.of(ids).size == ids.size and ids.all(id => id < @next_id)
}
