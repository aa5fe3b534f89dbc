// How the sitter's visits and the checks around them bear on each other.
import json
import test_tabs { BrowserTab, css, role }
import ./rules/care { Care }
import ./rules/diary { Diary, Trip }
import ./scenes {
  back_up_and_restore, basil_left_until, check, check_on, first_visit, group, has_reminder,
  home_with, marks, new_year, note, open_with, outlook, plan, reopen_after, saved, second_visit,
  waits, watered, winter_range,
}

with test_tabs

// The basil's marks, and its range.
fn timing(tab: BrowserTab) -> (List<Bool>, Text) {
  (marks(tab, "Basil"), winter_range(tab, "Basil"))
}

test "a check isn't timed across a visit if she's home early, and the reminder comes first" {
  tab = basil_left_until(13)
  expect has_reminder(tab, "Basil")
  check(tab, "Basil", "Wet, left it")
  expect timing(tab) == ([false, true], "3–7 days") and not has_reminder(tab, "Basil")
}

test "a check that's dated before any visit is timed, though the reminder shows" {
  tab = basil_left_until(13)
  check_on(tab, "Basil", "2028-01-05", "Wet, left it")
  expect timing(tab) == ([false, false], "4–7 days") and has_reminder(tab, "Basil")
}

test "a check is timed across a visit that was unticked" {
  tab = basil_left_until(15)
  tab.click(second_visit)
  tab.click("Record these")
  expect not has_reminder(tab, "Basil")
  check(tab, "Basil", "Wet, left it")
  expect timing(tab) == ([false, false, false], "4–11 days")
}

test "a forgotten check isn't timed across a visit, even if the list was skipped" {
  tab = basil_left_until(17)
  if each(false, true) { tab.click("Skip") }
  check(tab, "Basil", watered)
  check_on(tab, "Basil", "2028-01-15", "Wet, left it")
  expect timing(tab) == ([false, true, false], "3–7 days")
}

test "a check isn't timed across the later visits of a trip that was extended" {
  var tab = basil_left_until(8, returns: "2028-01-08")
  plan(tab, "2028-01-01", "2028-01-22")
  tab.click("Shelves")
  expect tab.is_checked(first_visit)
  tab.click("Record these")
  tab = reopen_after(tab, 14)
  expect has_reminder(tab, "Basil")
  check(tab, "Basil", "Wet, left it")
  expect timing(tab) == ([false, false, true], "3–7 days")
}

test "an old check keeps its timing, and a forgotten one that would undo that is refused" {
  var home = home_with("Basil", :basil, [(0, :watered), (12, :checked(:wet, false))])
  care = Care { pot_id: home.pots[0].id, visits: [new_year + 5, new_year + 10] }
  home.set_trip(Trip { leaves: new_year, returns: new_year + 14, plan: :fixed([care]) }, new_year)
  tab = reopen_after(open_with(Diary()), 12)
  tab.store(:local, "diary", json.encode(home))
  expect timing(tab) == ([false, false], "4–11 days")
  check_on(tab, "Basil", "2028-01-12", "Damp, left it")
  expect tab.texts(role(:alert)) == [
    "That would change a drying time, which an untimed check after a trip never does. If it was watered while you were away, record that first.",
  ]

  tab.click("Close")
  check_on(tab, "Basil", "2028-01-11", watered)
  check_on(tab, "Basil", "2028-01-12", "Damp, left it")
  expect timing(tab) == ([false, false, false, false], "3–7 days")
}

fn waterings(tab: BrowserTab) -> List<Int> {
  saved(tab).pots[0].entries.filter(it => it.event.is_watering()).map(it => it.day - new_year + 1)
}

test "a visit that left the pot alone stays in the note, and starts unticked in the list" {
  set_time_limit(120s)
  var tab = basil_left_until(6)
  check(tab, "Basil", "Wet, left it")
  expect timing(tab) == ([false, false], "4–7 days")
  tab.click("Trip")
  expect note(tab) == [first_visit, second_visit]

  tab = reopen_after(tab, 9)
  for _ in 0..2 {
    expect not tab.is_checked(first_visit) and tab.is_checked(second_visit)
    expect tab.texts(css(".reason")) == ["It was checked and left on that day."]
    tab.reload()
  }

  was_made = each(false, true)
  if was_made { tab.click(first_visit) }
  tab.click("Record these")
  expect waterings(tab) == if was_made { [1, 6, 11] } else { [1, 11] }
}

test "a visit that left the pot alone marks no check, and a later entry still bars it in the list" {
  var tab = basil_left_until(6)
  check(tab, "Basil", "Wet, left it")
  tab = reopen_after(tab, 2)
  expect not has_reminder(tab, "Basil")
  check(tab, "Basil", "Dry, watered it")
  expect marks(tab, "Basil") == [false, false, false]

  tab = reopen_after(tab, 7)
  expect tab.is_disabled(first_visit) and not tab.is_checked(first_visit)
  expect tab.texts(css(".reason"))
    == ["It was checked and left on that day.", "It has a later entry."]
}

test "a check that's added while the list shows unticks its visit, whatever was pressed before" {
  tab = basil_left_until(15)
  for _ in 0..each(1, 2) { tab.click(first_visit) }
  check_on(tab, "Basil", "2028-01-06", "Damp, left it")
  expect not tab.is_checked(first_visit) and tab.is_checked(second_visit)
}

test "planning again drops a visit that left the pot alone" {
  is_wet = each(true, false)
  var tab = basil_left_until(6)
  check(tab, "Basil", if is_wet { "Wet, left it" } else { "Dry, left it" })
  tab = reopen_after(tab, 1)
  plan(tab, "2028-01-01", "2028-01-15")
  if is_wet {
    expect note(tab) == ["Sat, Jan 8: Basil (Hall)", "Fri, Jan 14: Basil (Hall)"]
      and waits(tab) == []
  } else {
    expect note(tab) == ["Fri, Jan 7: Basil (Hall)", second_visit]
    expect waits(tab) == ["Dry for up to 1 day"]
  }
}

test "a check isn't timed across the owner's own watering on leaving" {
  var tab = open_with(home_with("Basil", :basil, [(-4, :watered)]))
  plan(tab, "2028-01-01", "2028-01-05")
  expect group(tab, "Will last if you water them as you leave") == ["Basil"]
  tab = reopen_after(tab, 2)
  expect has_reminder(tab, "Basil")
  check(tab, "Basil", "Wet, left it")
  expect timing(tab) == ([false, true], "3–7 days") and outlook(tab, "Basil")[2] == "Jan 5"
  expect not has_reminder(tab, "Basil")
}

test "a mark outlasts an early return, a backup and the forgotten watering before it" {
  set_time_limit(120s)
  tab = basil_left_until(13)
  check(tab, "Basil", "Damp, left it")
  tab.click("Trip")
  tab.click("I'm back")
  back_up_and_restore(tab)
  expect tab.texts(css(".welcome legend")) == ["Thu, Jan 6", "Tue, Jan 11"]
  expect tab.texts(css(".reason")) == ["It has a later entry.", "It has a later entry."]

  check_on(tab, "Basil", "2028-01-11", watered)
  expect timing(tab) == ([false, false, true], "3–7 days") and outlook(tab, "Basil")[2] == "Jan 16"
  expect tab.texts(css(".reason"))
    == ["It has a later entry.", "It already has a watering on that day."]
}

test "a check is marked under the reminder that its tab shows, even if another tab has ended it" {
  tab = basil_left_until(15)
  before = json.encode(saved(tab))
  tab.click("Record these")
  after = json.encode(saved(tab))
  tab.store(:local, "diary", before)
  tab.store(:local, "diary", after, is_heard: false)
  expect has_reminder(tab, "Basil")
  check(tab, "Basil", "Wet, left it")
  expect marks(tab, "Basil") == [false, false, false, true]
}
