// The plan and the note, once the owner has left.
import json
import test_tabs { BrowserTab, css, wait }
import ./rules/fixtures { roomy }
import ./scenes {
  add, away_until, back_up_and_restore, check, four_pots, group, new_year, note, open_with,
  plan_with, reopen_after, saved, twice_a_week, waits, watered,
}

with test_tabs

fn note_now(tab: BrowserTab) -> List<Text> {
  tab.click("Trip")
  lines = note(tab)
  tab.click("Shelves")
  lines
}

fn edit_pot(tab: BrowserTab, name: Str, field: Str, value: Str) {
  check(tab, name, "Edit or move")
  tab.type(field, value)
  tab.click("Save")
  tab.click("Close")
}

test "the note stays through a check, a repotting and a backup, and follows a new name" {
  set_time_limit(120s)
  tab = away_until(10)
  expect note_now(tab) == twice_a_week
  check(tab, "Fern", "Dry, watered it")
  expect note_now(tab) == twice_a_week

  check(tab, "Basil", "Repot")
  tab.type("Pot size", "Large")
  tab.click("Record it")
  tab.click("Close")
  expect note_now(tab) == twice_a_week
  back_up_and_restore(tab)
  expect note_now(tab) == twice_a_week

  edit_pot(tab, "Fern", "Name", "Big fern")
  expect note_now(tab) == twice_a_week.map(line => line.replace("Fern", "Big fern"))
}

test "the plan stays whichever change comes first" {
  set_time_limit(120s)
  tab = away_until(2)
  match each(0..3) {
    0 => {
      check(tab, "Basil", "Delete Jan 1, 2028: Watered")
      tab.click("Delete it")
      tab.click("Close")
    }
    1 => edit_pot(tab, "Spike", "Pot size", "Small")
    else => {
      tab.click("Help and settings")
      tab.type("Where you live", "South, with summer in January")
      tab.click("Close")
    }
  }

  tab.click("Trip")
  expect note(tab) == twice_a_week
  expect group(tab, "Will last") == ["Pothos"] and group(tab, "Fine") == ["Spike"]
}

test "the plan takes in the whole day of leaving, in a page that's left open overnight" {
  tab = open_with(four_pots())
  plan_with(tab, [:wednesday, :saturday])
  tab.click("Shelves")
  check(tab, "Fern", watered)
  wait(16h)
  check(tab, "Basil", watered)
  expect note_now(tab) == [
    "Wed, Jan 5: Basil (Hall)",
    "Sat, Jan 8: Basil (Hall), Fern (Hall)",
    "Wed, Jan 12: Basil (Hall)",
  ]
}

test "a removed pot drops out, and a new one has no plan but can share a name" {
  tab = away_until(3)
  check(tab, "Basil", "Remove")
  tab.click("Remove it")
  var home = saved(tab)
  add(edit home, "Fern", :basil, [])
  tab.store(:local, "diary", json.encode(home))
  tab.click("Trip")
  expect note(tab) == ["Wed, Jan 5: Fern (Hall)", "Wed, Jan 12: Fern (Hall)"]
  expect group(tab, "Fine") == ["Spike"] and tab.count(css(".shared-name")) == 1
}

test "a trip that's first planned after leaving is planned from today, and then stays" {
  var tab = reopen_after(open_with(four_pots()), 5)
  plan_with(tab, [:wednesday, :saturday])
  lines: List<Text> = [
    "Sat, Jan 8: Basil (Hall), Fern (Hall), Pothos (Hall)",
    "Wed, Jan 12: Basil (Hall)",
  ]
  expect note(tab) == lines
  expect waits(tab) == ["Dry for up to 2 days", "Dry for up to 1 day", "Dry for up to 3 days"]

  tab = reopen_after(tab, 4)
  check(tab, "Basil", "Dry, watered it")
  expect note_now(tab) == lines
}

test "planning again keeps the waterings before today, and counts from them" {
  tab = away_until(9)
  plan_with(tab, [:friday], returns: "2028-01-18")
  expect note(tab) == twice_a_week[..2] + ["Fri, Jan 14: Basil (Hall), Fern (Hall), Pothos (Hall)"]
  expect tab.texts(css(".sat small")) == [
    "Sitter: Wed, Jan 5 · Sat, Jan 8 · Fri, Jan 14",
    "Dry for up to 1 day",
    "Sitter: Wed, Jan 5 · Fri, Jan 14",
    "Dry for up to 1 day",
    "Water it as you leave. Sitter: Fri, Jan 14",
  ]
}

test "a pot whose entry was in the future on leaving has no plan once that date has passed" {
  var home = four_pots()
  _ = home.record(home.pots[0].id, new_year + 2, :watered)
  var tab = open_with(home)
  plan_with(tab, [:wednesday, :saturday])
  tab = reopen_after(tab, 3)
  tab.click("Trip")
  expect group(tab, "Check its dates") == ["Basil"]
  expect tab.has_text(css(".unplanned"), "Check its dates, and plan the trip again.")
  tab.click("Plan the trip")
  expect tab.count(css(".unplanned")) == 0 and group(tab, "Need a sitter") == ["Basil", "Fern"]
}

test "a trip in an old diary has every day ticked, and is planned as the diary was left" {
  var home = four_pots()
  (basil, fern) = (home.pots[0], home.pots[1])
  _ = home.record(basil.id, new_year + 2, :repotted(basil.planting.container, roomy))
  _ = home.record(fern.id, new_year + 3, :checked(:dry, true))
  _ = home.record(home.pots[3].id, new_year + 366, :watered)
  tab = reopen_after(open_with(home), 9)
  trip = `"trip":{"leaves":21184,"returns":21198},"past_trips"`
  tab.store(:local, "diary", json.encode(home).replace(`"past_trips"`, trip))
  tab.click("Trip")
  expect note(tab)
    == ["Thu, Jan 6: Basil (Hall)", "Fri, Jan 7: Fern (Hall)", "Tue, Jan 11: Basil (Hall)"]
  expect group(tab, "Check its dates") == ["Spike"] and tab.is_checked("Sunday")
}
