// The “Welcome back” list that's offered once a trip is over.
import json
import test_tabs { BrowserTab, css, open_tab }
import ../rules/pot { Details }
import ../scenes {
  away_until, back_up_and_restore, basil_left_until, check, check_on, first_visit, four_pots,
  home_with, labels, marks, new_year, note, open_with, outlook, plan, plan_with, ranges, read_panel,
  reopen_after, saved, second_visit, winter_range,
}

with test_tabs

const six_waterings: List<Text> = [
  "Sat, Jan 1: Pothos (Hall)",
  "Wed, Jan 5: Basil (Hall)",
  "Wed, Jan 5: Fern (Hall)",
  "Sat, Jan 8: Basil (Hall)",
  "Wed, Jan 12: Basil (Hall)",
  "Wed, Jan 12: Fern (Hall)",
]

fn listed(tab: BrowserTab) -> Int { tab.count(css(".welcome input")) }

fn entry_counts(tab: BrowserTab) -> List<Int> { saved(tab).pots.map(it => it.entries.size) }

fn record_all_but_the_last(tab: BrowserTab) {
  tab.click(six_waterings[5])
  tab.click("Trip")
  tab.click("Shelves")
  tab.click("Record these")
}

fn waterings(tab: BrowserTab) -> List<Int> {
  saved(tab).pots[0].entries.filter(it => it.event.is_watering()).map(it => it.day - new_year + 1)
}

// The list and its answer

test "the list has the plan's waterings by day, and those that stay ticked are recorded" {
  set_time_limit(120s)
  var tab = away_until(14)
  expect not tab.is_visible("Welcome back")
  tab = reopen_after(tab, 1)
  expect tab.texts(css(".welcome legend"))
    == ["Sat, Jan 1, as you left", "Wed, Jan 5", "Sat, Jan 8", "Wed, Jan 12"]
  expect listed(tab) == 6 and six_waterings.all(it => tab.is_checked(it))
  expect tab.bounding_box(css(".welcome")).y < tab.bounding_box(css(".todays-list")).y

  before = ranges(tab)
  record_all_but_the_last(tab)
  expect not tab.is_visible("Welcome back") and entry_counts(tab) == [4, 2, 2, 1]
  expect labels(tab)[..3] == ["Could be dry", "Likely dry", "Likely dry"]
  expect ["Basil", "Fern", "Pothos"].map(name => read_panel(tab, name, ".dates dd")[0])
    == ["Wed, Jan 12 3 days ago", "Wed, Jan 5 10 days ago", "Sat, Jan 1 14 days ago"]
  expect before.size == 8 and ranges(tab) == before

  expect winter_range(tab, "Basil") == "3–7 days"
  check(tab, "Basil", "Wet, left it")
  expect winter_range(tab, "Basil") == "4–7 days"
}

test "one Undo takes back the waterings, and brings back the list" {
  set_time_limit(120s)
  tab = away_until(15)
  record_all_but_the_last(tab)
  expect tab.is_visible("5 waterings recorded.")
  tab.click("Undo")
  expect saved(tab).pots == four_pots().pots and listed(tab) == 6
  expect six_waterings.all(it => tab.is_checked(it))
}

test "the list outlasts a check and the next trip, and a second tab adds nothing" {
  set_time_limit(120s)
  tab = away_until(15)
  check(tab, "Basil", "Wet, left it")
  expect marks(tab, "Basil") == [false, true]
  plan(tab, "2028-02-01", "2028-02-08")
  tab.click("Shelves")
  for it in six_waterings {
    expect tab.is_disabled(it) == it.contains("Basil")
      and tab.is_checked(it) != it.contains("Basil")
  }

  expect tab.texts(css(".reason")) == List.filled(3, Text("It has a later entry."))
  second = open_tab("/")
  expect listed(second) == 6
  tab.click("Record these")
  expect entry_counts(tab) == [2, 3, 2, 1]
  expect entry_counts(second) == [2, 3, 2, 1] and listed(second) == 0
}

test "an early return lists the waterings so far, and Skip ends the list for good" {
  tab = away_until(6)
  tab.click("Trip")
  tab.click("I'm back")
  expect listed(tab) == 3 and six_waterings[..3].all(it => tab.is_checked(it))
  tab.click("Skip")
  tab.reload()
  expect listed(tab) == 0 and entry_counts(tab) == [1, 1, 1, 1]
}

test "a “Welcome back” list survives a backup" {
  tab = away_until(15)
  back_up_and_restore(tab)
  expect listed(tab) == 6
}

test "the plan and the list fit a phone, even with a long name" {
  set_time_limit(120s)
  var home = four_pots()
  basil = home.pots[0]
  home.describe_pot(basil.id, basil.details(), Details { ..basil.details(), name: "B".repeat(60) })

  var tab = open_with(home)
  plan_with(tab, [:monday])
  for (days, screen) in [(3, "Trip"), (11, "Shelves")] {
    tab = reopen_after(tab, days)
    tab.resize(360, 740)
    tab.click(screen)
    expect tab.is_visible(if screen == "Trip" { "I'm back" } else { "Welcome back" })
    expect not tab.overflows_horizontally(css("html"))
  }
}

test "a tab that hasn't heard of another's answer or entry records nothing" {
  set_time_limit(120s)
  tab = away_until(15)
  before = json.encode(saved(tab))
  if each(true, false) { tab.click("Record these") } else { check(tab, "Fern", "Wet, left it") }
  after = json.encode(saved(tab))
  tab.store(:local, "diary", before)
  tab.store(:local, "diary", after, is_heard: false)
  tab.click("Record these")
  expect tab.is_visible("That list has just changed, so nothing was recorded.")
  expect tab.stored(:local, "diary") == after
}

// Its ticks

test "a visit that left the pot alone stays in the note, and starts unticked in the list" {
  set_time_limit(120s)
  var tab = basil_left_until(6)
  check(tab, "Basil", "Wet, left it")
  expect marks(tab, "Basil") == [false, false] and winter_range(tab, "Basil") == "4–7 days"
  tab.click("Trip")
  expect note(tab) == [first_visit, second_visit]

  tab = reopen_after(tab, 9)
  for _ in 0..2 {
    expect not tab.is_checked(first_visit) and tab.is_checked(second_visit)
    expect tab.texts(css(".reason")) == ["It was checked and left on that day."]
    tab.reload()
  }

  was_made = each(false, true)
  if was_made { tab.click(first_visit) }
  tab.click("Record these")
  expect waterings(tab) == if was_made { [1, 6, 11] } else { [1, 11] }
}

test "a check that's added while the list shows unticks its visit, whatever was pressed before" {
  tab = basil_left_until(15)
  for _ in 0..each(1, 2) { tab.click(first_visit) }
  check_on(tab, "Basil", "2028-01-06", "Damp, left it")
  expect not tab.is_checked(first_visit) and tab.is_checked(second_visit)
}

test "a second watering on the day of leaving is planned for dry or new soil, but can't be ticked" {
  var tab = open_with(home_with("Fern", :boston_fern, [(0, :watered)]))
  plan(tab, "2028-01-01", "2028-01-15")
  expect tab.texts(css(".sat small")) == ["Sitter: Sun, Jan 9"]
  tab.click("Shelves")
  if each(true, false) {
    check(tab, "Fern", "Dry, left it")
  } else {
    check(tab, "Fern", "Repot")
    tab.click("I watered it afterward")
    tab.click("Record it")
    tab.click("Close")
  }

  tab.click("Trip")
  expect tab.texts(css(".sat small")) == ["Water it as you leave. Sitter: Sun, Jan 9"]
  tab = reopen_after(tab, 14)
  expect not tab.is_checked("Sat, Jan 1: Fern (Hall)") and tab.is_checked("Sun, Jan 9: Fern (Hall)")
  expect tab.texts(css(".reason")) == ["It already has a watering on that day."]
}

test "changed ticks outlast a look at another screen, and Undo puts them back as they started" {
  set_time_limit(120s)
  var tab = basil_left_until(6)
  check(tab, "Basil", "Wet, left it")
  tab = reopen_after(tab, 9)
  for label in [first_visit, second_visit, "Trip", "Shelves"] { tab.click(label) }
  expect tab.is_checked(first_visit) and not tab.is_checked(second_visit)
  tab.click("Record these")
  expect tab.is_visible("1 watering recorded.") and outlook(tab, "Basil")[2] == "Jan 12"
  tab.click("Undo")
  expect not tab.is_checked(first_visit) and tab.is_checked(second_visit)
  expect outlook(tab, "Basil")[2] == "Jan 8"
}

test "answering one of two lists leaves the other's ticks as they were" {
  set_time_limit(120s)
  var tab = basil_left_until(10, returns: "2028-01-10")
  plan(tab, "2028-01-10", "2028-01-20")
  tab = reopen_after(tab, 10)
  expect tab.texts(css(".welcome:nth-child(1) legend")) == ["Thu, Jan 6"]
  expect tab.texts(css(".welcome:nth-child(2) legend"))
    == ["Mon, Jan 10, as you left", "Sat, Jan 15"]
  tab.click("Sat, Jan 15: Basil (Hall)")
  tab.click(css(".welcome:nth-child(1) button", text: "Record these"))
  expect tab.is_checked("Mon, Jan 10: Basil (Hall)")
    and not tab.is_checked("Sat, Jan 15: Basil (Hall)")
  tab.click("Record these")
  expect read_panel(tab, "Basil", ".history .date")
    == ["Jan 10, 2028", "Jan 6, 2028", "Jan 1, 2028"]
}
