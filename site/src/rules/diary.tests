import ./fixtures { plain }

const ivy = Planting { kind: :ivy, container: plain }

test "a pot moves along its shelf and between rooms, and keeps its room from being removed" {
  var home = Diary()
  (hall, porch) = (home.add_room("Hall", :shady), home.add_room("Porch", :sunny))
  (first, second) = (home.add_pot("A", hall, ivy), home.add_pot("B", hall, ivy))
  home.move_pot(second, porch, before: first)
  expect home.pots.map(it => (it.id, it.room_id)) == [(second, porch), (first, hall)]

  home.remove_room(hall)
  expect home.rooms.size == 2
  home.move_pot(first, porch)
  home.remove_room(hall)
  expect home.rooms.map(it => it.id) == [porch]
  expect home.move_pot(first, hall) fails Gone {}
  expect home.add_pot("C", hall, ivy) fails Gone {}
}

test "an entry keeps the climate that it was written in" {
  var home = Diary()
  hall = home.add_room("Hall", :shady)
  id = home.add_pot("Ivy", hall, ivy)
  _ = home.record(id, 10, :watered)
  home.change_room(hall, "Hall", :heated)
  _ = home.record(id, 11, :watered)
  expect home.pots[0].entries.map(it => it.climate) == [:shady, :heated]

  home.remove_pot(id)
  expect home.record(id, 12, :watered) fails Gone {}
}
