// A trip that's under way.
import json
import test_tabs { BrowserTab, css, open_tab, wait }
import ../rules/fixtures { roomy }
import ../scenes {
  add, away_until, back_up_and_restore, basil_left_until, check, four_pots, group, has_reminder,
  labels, new_year, note, open_with, plan, plan_with, reopen_after, saved, second_visit, small_home,
  twice_a_week, waits, watered,
}

with test_tabs

fn note_now(tab: BrowserTab) -> List<Text> {
  tab.click("Trip")
  lines = note(tab)
  tab.click("Shelves")
  lines
}

fn edit_pot(tab: BrowserTab, name: Str, field: Str, value: Str) {
  check(tab, name, "Edit or move")
  tab.type(field, value)
  tab.click("Save")
  tab.click("Close")
}

fn is_asking(tab: BrowserTab) -> Bool { tab.is_visible("Drop the trip that you're on?") }

fn try_to_drop(tab: BrowserTab, is_forgetting: Bool) {
  tab.click("Trip")
  if is_forgetting { tab.click("Forget it") } else { plan(tab, "2028-02-05", "2028-02-12") }
}

// The plan stays

test "the note stays through a check, a repotting and a backup, and follows a new name" {
  set_time_limit(120s)
  tab = away_until(10)
  expect note_now(tab) == twice_a_week
  check(tab, "Fern", "Dry, watered it")
  expect note_now(tab) == twice_a_week

  check(tab, "Basil", "Repot")
  tab.type("Pot size", "Large")
  tab.click("Record it")
  tab.click("Close")
  expect note_now(tab) == twice_a_week
  back_up_and_restore(tab)
  expect note_now(tab) == twice_a_week

  edit_pot(tab, "Fern", "Name", "Big fern")
  expect note_now(tab) == twice_a_week.map(line => line.replace("Fern", "Big fern"))
}

test "the plan stays whichever change comes first" {
  set_time_limit(120s)
  tab = away_until(2)
  match each(0..3) {
    0 => {
      check(tab, "Basil", "Delete Jan 1, 2028: Watered")
      tab.click("Delete it")
      tab.click("Close")
    }
    1 => edit_pot(tab, "Spike", "Pot size", "Small")
    else => {
      tab.click("Help and settings")
      tab.type("Where you live", "South, with summer in January")
      tab.click("Close")
    }
  }

  tab.click("Trip")
  expect note(tab) == twice_a_week
  expect group(tab, "Will last") == ["Pothos"] and group(tab, "Fine") == ["Spike"]
}

test "the plan takes in the whole day of leaving, in a page that's left open overnight" {
  tab = open_with(four_pots())
  plan_with(tab, [:wednesday, :saturday])
  tab.click("Shelves")
  check(tab, "Fern", watered)
  wait(16h)
  check(tab, "Basil", watered)
  expect note_now(tab) == [
    "Wed, Jan 5: Basil (Hall)",
    "Sat, Jan 8: Basil (Hall), Fern (Hall)",
    "Wed, Jan 12: Basil (Hall)",
  ]
}

test "a removed pot drops out, and a new one has no plan but can share a name" {
  tab = away_until(3)
  check(tab, "Basil", "Remove")
  tab.click("Remove it")
  var home = saved(tab)
  add(edit home, "Fern", :basil, [])
  tab.store(:local, "diary", json.encode(home))
  tab.click("Trip")
  expect note(tab) == ["Wed, Jan 5: Fern (Hall)", "Wed, Jan 12: Fern (Hall)"]
  expect group(tab, "Fine") == ["Spike"] and tab.count(css(".shared-name")) == 1
}

test "a trip that's first planned after leaving is planned from today, and then stays" {
  var tab = reopen_after(open_with(four_pots()), 5)
  plan_with(tab, [:wednesday, :saturday])
  lines: List<Text> = [
    "Sat, Jan 8: Basil (Hall), Fern (Hall), Pothos (Hall)",
    "Wed, Jan 12: Basil (Hall)",
  ]
  expect note(tab) == lines
  expect waits(tab) == ["Dry for up to 2 days", "Dry for up to 1 day", "Dry for up to 3 days"]

  tab = reopen_after(tab, 4)
  check(tab, "Basil", "Dry, watered it")
  expect note_now(tab) == lines
}

test "a trip in an old diary has every day ticked, and is planned as the diary was left" {
  var home = four_pots()
  (basil, fern) = (home.pots[0], home.pots[1])
  _ = home.record(basil.id, new_year + 2, :repotted(basil.planting.container, roomy))
  _ = home.record(fern.id, new_year + 3, :checked(:dry, true))
  _ = home.record(home.pots[3].id, new_year + 366, :watered)
  tab = reopen_after(open_with(home), 9)
  trip = `"trip":{"leaves":21184,"returns":21198},"past_trips"`
  tab.store(:local, "diary", json.encode(home).replace(`"past_trips"`, trip))
  tab.click("Trip")
  expect note(tab)
    == ["Thu, Jan 6: Basil (Hall)", "Fri, Jan 7: Fern (Hall)", "Tue, Jan 11: Basil (Hall)"]
  expect group(tab, "Check its dates") == ["Spike"] and tab.is_checked("Sunday")
}

// Planning again

test "planning again keeps the waterings before today, and counts from them" {
  tab = away_until(9)
  plan_with(tab, [:friday], returns: "2028-01-18")
  expect note(tab) == twice_a_week[..2] + ["Fri, Jan 14: Basil (Hall), Fern (Hall), Pothos (Hall)"]
  expect tab.texts(css(".sat small")) == [
    "Sitter: Wed, Jan 5 · Sat, Jan 8 · Fri, Jan 14",
    "Dry for up to 1 day",
    "Sitter: Wed, Jan 5 · Fri, Jan 14",
    "Dry for up to 1 day",
    "Water it as you leave. Sitter: Fri, Jan 14",
  ]
}

test "a pot whose entry was in the future on leaving has no plan once that date has passed" {
  var home = four_pots()
  _ = home.record(home.pots[0].id, new_year + 2, :watered)
  var tab = open_with(home)
  plan_with(tab, [:wednesday, :saturday])
  tab = reopen_after(tab, 3)
  tab.click("Trip")
  expect group(tab, "Check its dates") == ["Basil"]
  expect tab.has_text(css(".unplanned"), "Check its dates, and plan the trip again.")
  tab.click("Plan the trip")
  expect tab.count(css(".unplanned")) == 0 and group(tab, "Need a sitter") == ["Basil", "Fern"]
}

test "planning again drops a visit that left the pot alone" {
  is_wet = each(true, false)
  var tab = basil_left_until(6)
  check(tab, "Basil", if is_wet { "Wet, left it" } else { "Dry, left it" })
  tab = reopen_after(tab, 1)
  plan(tab, "2028-01-01", "2028-01-15")
  if is_wet {
    expect note(tab) == ["Sat, Jan 8: Basil (Hall)", "Fri, Jan 14: Basil (Hall)"]
      and waits(tab) == []
  } else {
    expect note(tab) == ["Fri, Jan 7: Basil (Hall)", second_visit]
    expect waits(tab) == ["Dry for up to 1 day"]
  }
}

// Coming back early

test "coming back is offered from the day after leaving, and drops that day's visits" {
  var tab = away_until(1)
  tab.click("Trip")
  expect not tab.is_visible("I'm back")
  tab = reopen_after(tab, each(1, 4))
  tab.click("Trip")
  tab.click("I'm back")
  expect not has_reminder(tab, "Fern")
  tab.click("Trip")
  expect tab.count(css(".plan")) == 0 and not tab.is_visible("I'm back")
}

test "a trip is under way once midnight passes, on a Trip screen that's left open" {
  tab = basil_left_until(1)
  tab.click("Trip")
  expect not tab.is_visible("I'm back")
  wait(16h)
  tab.click("Forget it")
  expect is_asking(tab)
  tab.click("Cancel")
  tab.click("I'm back")
  expect not tab.is_visible("Welcome back") and not has_reminder(tab, "Basil")
  expect labels(tab) == ["Water in 4 days"]
}

// Forgetting or replacing the trip

test "dropping a trip that's under way asks first, and declining changes nothing" {
  var tab = basil_left_until(14)
  before = saved(tab)
  for is_forgetting in [false, true] {
    try_to_drop(tab, is_forgetting)
    expect is_asking(tab)
    expect tab.is_visible(
      "This trip's waterings will be lost. If you're home, “I'm back” keeps them."
    )
    tab.click("Cancel")
    expect saved(tab) == before
  }

  tab = reopen_after(tab, 1)
  expect tab.texts(css(".welcome legend")) == ["Thu, Jan 6", "Tue, Jan 11"]
}

test "agreeing to drop a trip that's under way forgets or replaces it, and leaves no list" {
  is_forgetting = each(false, true)
  var tab = basil_left_until(14)
  try_to_drop(tab, is_forgetting)
  tab.click("Drop it")
  expect tab.count(css(".plan")) == if is_forgetting { 0 } else { 1 }
  expect tab.value("Leaving") == if is_forgetting { "2028-01-15" } else { "2028-02-05" }
  tab = reopen_after(tab, 1)
  expect not tab.is_visible("Welcome back")
}

test "a trip is dropped without asking on its day of leaving" {
  tab = basil_left_until(1)
  before = saved(tab)
  try_to_drop(tab, each(false, true))
  expect not is_asking(tab) and saved(tab).trip != before.trip
}

test "a trip is planned again without asking if it keeps its day of leaving" {
  tab = basil_left_until(14)
  plan(tab, "2028-01-01", "2028-01-18")
  expect not is_asking(tab) and note(tab).last() == "Sun, Jan 16: Basil (Hall)"
}

test "a tab that hasn't heard of a trip that's under way still asks before replacing it" {
  tab = basil_left_until(14)
  away = saved(tab)
  tab.store(:local, "diary", json.encode(small_home()))
  tab.click("Trip")
  tab.store(:local, "diary", json.encode(away), is_heard: false)
  plan(tab, "2028-02-05", "2028-02-12")
  expect is_asking(tab) and saved(tab) == away
}

test "a yes doesn't drop some other trip that another tab has begun meanwhile" {
  tab = basil_left_until(14)
  try_to_drop(tab, is_forgetting: true)
  other = open_tab("/")
  plan(other, "2028-01-10", "2028-01-20")
  other.click("Drop it")
  tab.click("Drop it")
  expect tab.is_visible("The trip has just changed, so nothing was dropped.")
  expect saved(tab).trip?.leaves == new_year + 9
}
