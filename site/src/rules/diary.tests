import json
import ./away
import ./fixtures { add, home_with, plain }

const ivy = Planting { kind: :ivy, container: plain }

test "a pot moves along its shelf and between rooms, and keeps its room from being removed" {
  var home = Diary()
  (hall, porch) = (home.add_room("Hall", :shady), home.add_room("Porch", :sunny))
  (first, second) = (home.add_pot("A", hall, ivy), home.add_pot("B", hall, ivy))
  home.move_pot(second, porch, before: first)
  expect home.pots.map(it => (it.id, it.room_id)) == [(second, porch), (first, hall)]

  home.remove_room(hall)
  expect home.rooms.size == 2
  home.move_pot(first, porch)
  home.remove_room(hall)
  expect home.rooms.map(it => it.id) == [porch]
  expect home.move_pot(first, hall) fails Gone {}
  expect home.add_pot("C", hall, ivy) fails Gone {}
}

test "an entry keeps the climate that it was written in" {
  var home = Diary()
  id = add(edit home, :ivy, [(10, :watered)], start: 0, climate: :shady)
  home.change_room(copy home.rooms[0], "Hall", :heated)
  _ = home.record(id, 11, :watered)
  expect home.pots[0].entries.map(it => it.climate) == [:shady, :heated]

  home.remove_pot(id)
  expect home.record(id, 12, :watered) fails Gone {}
}

// A number picks one of the rooms, pots or entries that there are by then.
type Step =
  | add_room(Text, Climate)
  | change_room(room: u8, Climate)
  | remove_room(room: u8)
  | add_pot(Text, room: u8, Planting)
  | describe_pot(pot: u8, Text, room: u8, Planting)
  | move_pot(pot: u8, room: u8, before: u8)
  | remove_pot(pot: u8)
  | record(pot: u8, days_later: u8, List<Event>, Mark, is_undone: Bool)
  | insert(pot: u8, days_earlier: u8, Event, Mark, is_undone: Bool)
  | erase(pot: u8, entry: u8)
  | set_trip(Trip?, today: Day)
  | settle(today: Day)

type Steps = List<Step> where it.size <= 40

fn pot_at(home: Diary, pick: u8) -> Pot { home.pots[pick % home.pots.size] }
fn room_at(home: Diary, pick: u8) -> Int { home.rooms[pick % home.rooms.size].id }

fn apply(edit home: Diary, step: Step) {
  match step {
    :add_room(name, climate) => _ = home.add_room(name, climate)
    :change_room(room, climate) => {
      home.change_room(copy home.rooms[room % home.rooms.size], "Den", climate)
    }
    :remove_room(room) => home.remove_room(room_at(home, room))
    :add_pot(name, room, planting) => _ = home.add_pot(name, room_at(home, room), planting)
    :describe_pot(pick, name, room, planting) => {
      (seen, room_id) = (pot_at(home, pick), room_at(home, room))
      home.describe_pot(seen.id, seen.details(), Details { name, room_id, planting })
    }
    :move_pot(pick, room, next) => {
      home.move_pot(pot_at(home, pick).id, room_at(home, room), before: pot_at(home, next).id)
    }
    :remove_pot(pick) => home.remove_pot(pot_at(home, pick).id)
    :record(pick, days_later, events, mark, is_undone) => {
      chosen = pot_at(home, pick)
      written = home.record_all(
        chosen.id,
        (chosen.entries.last()?.day else 0) + days_later,
        events,
        mark: mark,
      )
      if is_undone { home.undo(chosen.id, written) }
    }
    :insert(pick, days_earlier, event, mark, is_undone) => {
      chosen = pot_at(home, pick)
      day = Day.of((chosen.entries.last()?.day else 0) - days_earlier - 1) else return
      if event is :repotted(_, _) { return }
      made = home.insert(chosen.id, day, event, mark)
      if is_undone { home.undo_insertion(chosen.id, made) }
    }
    :set_trip(none, today) => home.set_trip(none, today)
    :set_trip(some(trip), today) => away.plan_trip(edit home, trip, today)
    :settle(today) => away.settle(edit home, today)
    :erase(pick, entry) => {
      chosen = pot_at(home, pick)
      if chosen.entries.size > 0 {
        home.erase(chosen.id, chosen.entries[entry % chosen.entries.size])
      }
    }
  }
}

test "whatever is done to a diary, its backup is sound and reads back the same" (steps: Steps) {
  var home = Diary()
  for step in steps {
    if home.pots.is_empty() { _ = add(edit home, :ivy, [], climate: :shady) }
    apply(edit home, step)
    expect home.has_sound_ids()
    expect json.try_decode<Diary>(json.encode(home)) == home
  }
}

test "a backup isn't sound if it uses an id twice, or would give one out again" {
  var (home, id) = home_with(:ivy, [])
  _ = home.record_all(id, 10, [:watered, :watered])
  (good, bad) = each((`"id":4`, `"id":3`), (`"id":3`, `"id":2`), (`"next_id":5`, `"next_id":4`))
  expect not json.decode<Diary>(json.encode(home).replace(good, bad)).has_sound_ids()
}

test "a backup isn't sound if its plan has a pot twice, or a pot that's yet to be added" {
  var (home, id) = home_with(:ivy, [])
  cares = [id, id + each(0, 1)].map(pot_id => care.Care { pot_id })
  home.set_trip(Trip { leaves: 10, returns: 20, plan: :fixed(cares) }, 11)
  expect not home.has_sound_ids()
}

test "a diary from before there were marks opens with none, and its entries take no more room" {
  entries = `[{"id":3,"day":10,"climate":"shady","event":"watered"},`
    + `{"id":4,"day":30,"climate":"shady","event":{"checked":["wet",false]}}]`
  saved = `{"rooms":[{"id":1,"name":"Hall","climate":"shady"}],"pots":[{"id":2,"name":"Ivy",`
    + `"room_id":1,"planting":{"kind":"ivy","container":{"size":"medium","material":"plastic"}},`
    + `"entries":`
    + entries
    + `}],"hemisphere":"north","trip":{"leaves":10,"returns":30},"is_example":false,"next_id":5}`
  home = json.decode<Diary>(saved)
  expect home.trips() == [Trip { leaves: 10, returns: 30 }]
  expect home.pots[0].entries.all(it => not it.is_after_trip)
    and json.encode(home).contains(entries)
}
