import json
import ./fixtures { add, enter, home_with, january, plain, roomy }
import ./guide { Climate }
import ./pot { Feel, OutOfOrder }

const today = january + 30

test "a repotting can't go before the latest entry, and nothing can while that's in the future" {
  (latest, first) =
    each((30, Event.repotted(plain, roomy)), (31, :watered), (31, :checked(:damp, false)))
  var events: List<Event> = [first]
  if each(false, true) { events.push(:watered) }
  var (home, id) = home_with(:boston_fern, [(0, :watered), (latest, :watered)])
  before = copy home
  expect record(edit home, id, january + 5, events, none, today) fails OutOfOrder {
    latest: january + latest,
  }

  expect home == before
}

test "a forgotten wet check is refused if its watering would bring the next one forward" {
  var (home, id) = home_with(:boston_fern, [(0, :watered), (8, :checked(:dry, true))])
  before = copy home
  expect record(
    edit home,
    id,
    january + 5,
    [:checked(:wet, true)],
    none,
    today,
  ) fails Clash.wet_soil_hastens("Boston fern")
  expect home == before

  // Each of its halves is taken.
  for event in [Event.checked(:wet, false), :watered] {
    expect record(edit home, id, january + 5, [event], none, today) is :forgotten(_)
  }
}

test "a forgotten wet check is refused if it would only bring a borrowing pot's watering forward" {
  var (home, id) =
    home_with(:boston_fern, [(0, :watered), (8, :checked(:dry, true)), (9, :checked(:dry, false))])
  _ = add(edit home, :other_fern, [(9, :watered)])
  expect record(
    edit home,
    id,
    january + 5,
    [:checked(:wet, true)],
    none,
    today,
  ) fails Clash.wet_soil_hastens("Other fern")
}

test "a marked check is refused if its watering would time a check that has lost its mark" {
  var (home, id) = home_with(:boston_fern, [(0, :watered)])
  enter(edit home, id, [(10, :checked(:wet, false))], away_since: january)
  enter(edit home, id, [(20, :checked(:wet, false))])
  home = json.decode<Diary>(json.encode(home).replace(`,"is_after_trip":true}]`, `}]`))
  expect record(
    edit home,
    id,
    january + 12,
    [:checked(:dry, true)],
    none,
    today,
  ) fails Clash.marked_check_moves_a_range
}

type Gap = Int where 0 <= it <= 6
data Line { is_relative: Bool, gap: Gap, event: Event, climate: Climate?, has_reminder: Bool }
type Lines = List<Line> where it.size <= 16

// Two ferns, which borrow from each other.
fn two_ferns(lines: Lines, start: Day) -> Diary {
  var home = Diary(), day = start
  (first, second) = (add(edit home, :boston_fern, []), add(edit home, :other_fern, []))
  for line in lines {
    day += line.gap
    if line.climate is some(climate) { home.change_room(copy home.rooms[0], "Hall", climate) }
    away_since: Day? = if line.has_reminder { 0 } else { none }
    id = if line.is_relative { second } else { first }
    enter(edit home, id, [(0, line.event)], start: day, away_since: away_since)
  }

  home
}

// A plain model of a forgotten entry's place, kind of room and mark, in a diary with no trips.
fn with_forgotten(entries: [Entry], id: Int, day: Day, event: Event) -> List<Entry> {
  (earlier, later) = (entries.filter(it => it.day <= day), entries.filter(it => it.day > day))
  climate = if earlier.is_empty() { later[0].climate } else { earlier[earlier.size - 1].climate }
  last_stop = earlier.find_last_where(it => it.event is not :checked(_, false)) else -1
  is_after_trip = event != :watered
    and (later[0].is_after_trip or earlier[last_stop + 1..].any(it => it.is_after_trip))
  earlier + [Entry { id, day, climate, event, is_after_trip }] + later
}

test "forgotten entries agree with a plain model, and only “Wet, watered it” is ever refused" (
  lines: Lines,
  forgotten: List<(u8, Feel?, Bool)>,
) {
  start = january + each(0, 80)
  var home = two_ferns(lines, start)
  for (pick, feel, was_watered) in forgotten[..min(forgotten.size, 8)] {
    before = copy home
    (id, entries) = (before.pots[0].id, before.pots[0].entries)
    latest = entries.last()?.day else return
    day = start - 1 + pick % (latest - start + 1)
    event: Event = if feel is some(felt) { :checked(felt, was_watered) } else { :watered }
    added = record(edit home, id, day, [event], none, start + 100) catch _ {
      expect event == :checked(:wet, true) and home == before
      continue
    }

    :forgotten(made) = added else panic("it's dated before the latest entry")
    expect home.pots[0].entries == with_forgotten(entries, made.entry().id, day, event)
    expect home.pots[1] == before.pots[1] and home.has_sound_ids()

    // Moist soil that's left alone shortens no range.
    for at, was in forecasts(before) {
      (from, to) = (was.estimate, forecasts(home)[at].estimate)
      if event is :checked(:wet | :damp, false) {
        for (a, b) in [(from.summer, to.summer), (from.winter, to.winter)] {
          expect a.least <= b.least and a.most <= b.most
        }
      }
    }

    var undone = copy home
    undo(edit undone, id, added)
    expect undone.pots == before.pots
  }
}
