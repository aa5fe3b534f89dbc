// The reminder, and which checks are marked “not timed: after a trip”.
import json
import test_tabs { BrowserTab, css, open_tab, role, wait }
import ../rules/care { Care }
import ../rules/diary { Diary, Trip }
import ../scenes {
  add, away_until, back_up_and_restore, basil_left_until, check, check_on, first_visit, four_pots,
  group, has_reminder, home_with, marks, new_year, open_pot, open_with, outlook, plan, plan_with,
  ranges, read_panel, reopen_after, restore, saved, second_visit, small_home, watered, winter_range,
}

with test_tabs

// It's January 1, and she's leaving until the 13th. The basil is due on the 6th, and the cactus on
// the 21st.
fn leave_home() -> BrowserTab {
  var home = home_with("Basil", :basil, [(0, :watered)])
  add(edit home, "Spike", :cactus, [(-20, :watered)])
  tab = open_with(home)
  plan(tab, "2028-01-01", "2028-01-13")
  tab
}

fn come_home() -> BrowserTab { reopen_after(leave_home(), 12) }

// The basil's marks, and its range.
fn timing(tab: BrowserTab) -> (List<Bool>, Text) {
  (marks(tab, "Basil"), winter_range(tab, "Basil"))
}

fn reminders(tab: BrowserTab) -> List<Text> {
  four_pots().pots.map(it => it.name).filter(name => has_reminder(tab, name))
}

// The reminder

test "on the day back, a pot asks for the sitter's watering until that's recorded" {
  tab = open_with(small_home())
  check(tab, "Basil", watered)
  plan(tab, "2028-01-01", "2028-01-13")
  wait(24h * 12)
  expect has_reminder(tab, "Basil")
  check_on(tab, "Basil", "2028-01-11", watered)
  expect not has_reminder(tab, "Basil")
}

test "after any trip, the pots that ask for a watering are those that had a sitter" {
  set_time_limit(4m)
  (returns, days_since) = (each(6, 7, 10), each(0, 3))
  var home = small_home()
  for id in home.pots.map(pot => pot.id) { _ = home.record(id, new_year, :watered) }
  tab = open_with(home)
  plan(tab, "2028-01-01", "2028-01-{returns.zero_pad(2)}")
  sat = group(tab, "Need a sitter")
  wait(24h * (returns - 1 + days_since))
  for pot in home.pots { expect has_reminder(tab, pot.name) == sat.has(pot.name) }
}

test "after an early return, a pot that had a visit has the reminder though it isn't due" {
  set_time_limit(120s)
  tab = away_until(6)
  tab.click("Trip")
  tab.click("I'm back")
  tab.reload()
  expect has_reminder(tab, "Fern") and not has_reminder(tab, "Spike")
  check(tab, "Fern", "Wet, left it")
  expect marks(tab, "Fern") == [false, true] and winter_range(tab, "Fern") == "5–11 days"
  expect not has_reminder(tab, "Fern")
}

test "the reminder outlasts planning the next trip, and forgetting that" {
  tab = come_home()
  plan(tab, "2028-02-01", "2028-02-08")
  expect has_reminder(tab, "Basil")
  tab.click("Trip")
  tab.click("Forget it")
  tab.reload()
  expect has_reminder(tab, "Basil")

  check(tab, "Basil", "Wet, left it")
  expect winter_range(tab, "Basil") == "3–7 days" and not has_reminder(tab, "Basil")
  tab.click("Undo")
  expect has_reminder(tab, "Basil")
}

test "whatever is done about trips, the reminder stays just if its trip reached the day back" {
  set_time_limit(4m)
  (days, changes) = (each(11, 12), each("forget", "plan", "plan forget", "plan go plan go"))
  var tab = reopen_after(leave_home(), days), day = 1 + days
  for change in changes.words() {
    tab.click("Trip")
    match change {
      // This begins before the basil's last watering and has no visits, so it brings no reminder of
      // its own.
      "plan" => plan_with(tab, [], leaves: "2027-12-31", returns: "2028-01-{day + 1}")
      "go" => (tab, day) = (reopen_after(tab, 1), day + 1)
      else => if tab.is_visible("Forget it") { tab.click("Forget it") }
    }

    if tab.is_visible("Drop it") { tab.click("Drop it") }
  }

  was_over = days == 12
  expect has_reminder(reopen_after(tab, 1), "Basil") == was_over
}

test "a trip that's forgotten before its day back never happened" {
  var tab = reopen_after(leave_home(), 1)
  tab.click("Trip")
  tab.click("Forget it")
  tab.click("Drop it")
  tab = reopen_after(tab, 11)
  expect not has_reminder(tab, "Basil")
  check(tab, "Basil", "Wet, left it")
  expect winter_range(tab, "Basil") == "4–11 days"
}

test "recording a “Welcome back” list ends the reminders, and Undo brings them back" {
  set_time_limit(120s)
  tab = away_until(15)
  tab.click("Wed, Jan 12: Fern (Hall)")
  tab.click("Record these")
  expect reminders(tab) == []
  tab.click("Undo")
  expect reminders(tab) == ["Basil", "Fern", "Pothos"]
}

test "skipping a “Welcome back” list leaves the reminder" {
  tab = away_until(6)
  tab.click("Trip")
  tab.click("I'm back")
  tab.click("Skip")
  tab.reload()
  expect has_reminder(tab, "Fern")
}

// A check under the reminder

test "an untimed check still moves the dates, and a pot with no reminder is timed" {
  tab = come_home()
  check(tab, "Basil", "Wet, left it")
  expect winter_range(tab, "Basil") == "3–7 days" and marks(tab, "Basil") == [false, true]
  expect read_panel(tab, "Basil", ".dates dd")
    == ["Sat, Jan 1 12 days ago", "Fri, Jan 14 tomorrow", "Sat, Jan 15 in 2 days"]

  expect not has_reminder(tab, "Spike")
  check(tab, "Spike", "Wet, left it")
  expect winter_range(tab, "Spike") == "36–57 days" and marks(tab, "Spike") == [false, false]
}

test "whatever is felt under the reminder or after it, no pot's ranges change" {
  set_time_limit(4m)
  tab = come_home()

  // The mint would borrow whatever the basil learned.
  var home = saved(tab)
  add(edit home, "Mint", :mint, [])
  for first in ["Wet", "Damp", "Dry"] {
    for (date, second) in [("2028-01-02", "Wet"), ("2028-01-09", "Damp"), ("2028-01-13", "Dry")] {
      tab.store(:local, "diary", json.encode(home))
      before = ranges(tab)
      check_on(tab, "Basil", date, "{first}, left it")
      check(tab, "Basil", "{second}, watered it")
      expect before.size == 6 and ranges(tab) == before
    }
  }
}

test "a check is timed from the sitter's last watering, once that's recorded" {
  (answer, is_marked) = each((watered, false), ("Dry, watered it", true))
  tab = reopen_after(leave_home(), 13)
  check_on(tab, "Basil", "2028-01-11", answer)
  expect not has_reminder(tab, "Basil")
  check(tab, "Basil", "Wet, left it")
  expect winter_range(tab, "Basil") == "4–7 days"
  expect marks(tab, "Basil") == [false, is_marked, false]
}

test "a check in an open panel is marked by what another tab has recorded meanwhile" {
  (answer, is_marked) = each((watered, false), ("Damp, left it", true))
  tab = come_home()
  open_pot(tab, "Basil")
  check_on(open_tab("/"), "Basil", "2028-01-11", answer)
  tab.click("Wet, left it")
  expect marks(tab, "Basil") == [false, is_marked, is_marked]
}

test "a check is marked under the reminder that its tab shows, even if another tab has ended it" {
  tab = basil_left_until(15)
  before = json.encode(saved(tab))
  tab.click("Record these")
  after = json.encode(saved(tab))
  tab.store(:local, "diary", before)
  tab.store(:local, "diary", after, is_heard: false)
  expect has_reminder(tab, "Basil")
  check(tab, "Basil", "Wet, left it")
  expect marks(tab, "Basil") == [false, false, false, true]
}

// A check across a trip's plan

test "a check isn't timed across a visit if she's home early, and the reminder comes first" {
  tab = basil_left_until(13)
  expect has_reminder(tab, "Basil")
  check(tab, "Basil", "Wet, left it")
  expect timing(tab) == ([false, true], "3–7 days") and not has_reminder(tab, "Basil")
}

test "a check isn't timed across the owner's own watering on leaving" {
  var tab = open_with(home_with("Basil", :basil, [(-4, :watered)]))
  plan(tab, "2028-01-01", "2028-01-05")
  expect group(tab, "Will last if you water them as you leave") == ["Basil"]
  tab = reopen_after(tab, 2)
  expect has_reminder(tab, "Basil")
  check(tab, "Basil", "Wet, left it")
  expect timing(tab) == ([false, true], "3–7 days") and outlook(tab, "Basil")[2] == "Jan 5"
  expect not has_reminder(tab, "Basil")
}

test "a check that's dated before any visit is timed, though the reminder shows" {
  tab = basil_left_until(13)
  check_on(tab, "Basil", "2028-01-05", "Wet, left it")
  expect timing(tab) == ([false, false], "4–7 days") and has_reminder(tab, "Basil")
}

test "a check is timed across a visit that was unticked" {
  tab = basil_left_until(15)
  tab.click(second_visit)
  tab.click("Record these")
  expect not has_reminder(tab, "Basil")
  check(tab, "Basil", "Wet, left it")
  expect timing(tab) == ([false, false, false], "4–11 days")
}

test "a visit that left the pot alone marks no check, and a later entry still bars it in the list" {
  var tab = basil_left_until(6)
  check(tab, "Basil", "Wet, left it")
  tab = reopen_after(tab, 2)
  expect not has_reminder(tab, "Basil")
  check(tab, "Basil", "Dry, watered it")
  expect marks(tab, "Basil") == [false, false, false]

  tab = reopen_after(tab, 7)
  expect tab.is_disabled(first_visit) and not tab.is_checked(first_visit)
  expect tab.texts(css(".reason"))
    == ["It was checked and left on that day.", "It has a later entry."]
}

test "a forgotten check isn't timed across a visit, even if the list was skipped" {
  tab = basil_left_until(17)
  if each(false, true) { tab.click("Skip") }
  check(tab, "Basil", watered)
  check_on(tab, "Basil", "2028-01-15", "Wet, left it")
  expect timing(tab) == ([false, true, false], "3–7 days")
}

test "a check isn't timed across the later visits of a trip that was extended" {
  var tab = basil_left_until(8, returns: "2028-01-08")
  plan(tab, "2028-01-01", "2028-01-22")
  tab.click("Shelves")
  expect tab.is_checked(first_visit)
  tab.click("Record these")
  tab = reopen_after(tab, 14)
  expect has_reminder(tab, "Basil")
  check(tab, "Basil", "Wet, left it")
  expect timing(tab) == ([false, false, true], "3–7 days")
}

test "an old check keeps its timing, and a forgotten one that would undo that is refused" {
  var home = home_with("Basil", :basil, [(0, :watered), (12, :checked(:wet, false))])
  care = Care { pot_id: home.pots[0].id, visits: [new_year + 5, new_year + 10] }
  home.set_trip(Trip { leaves: new_year, returns: new_year + 14, plan: :fixed([care]) }, new_year)
  tab = reopen_after(open_with(Diary()), 12)
  tab.store(:local, "diary", json.encode(home))
  expect timing(tab) == ([false, false], "4–11 days")
  check_on(tab, "Basil", "2028-01-12", "Damp, left it")
  expect tab.texts(role(:alert)) == [
    "That would change a drying time, which an untimed check after a trip never does. If it was watered while you were away, record that first.",
  ]

  tab.click("Close")
  check_on(tab, "Basil", "2028-01-11", watered)
  check_on(tab, "Basil", "2028-01-12", "Damp, left it")
  expect timing(tab) == ([false, false, false, false], "3–7 days")
}

// A mark, once it's made

test "checks after a missed reminder aren't timed, until the pot is watered" {
  set_time_limit(120s)
  var tab = come_home()
  check(tab, "Basil", "Wet, left it")
  tab = reopen_after(tab, 2)
  check(tab, "Basil", "Damp, left it")
  tab = reopen_after(tab, 1)
  check(tab, "Basil", "Dry, watered it")
  expect winter_range(tab, "Basil") == "3–7 days"
  expect read_panel(tab, "Basil", ".dates dd")[2] == "Fri, Jan 21 in 5 days"

  tab = reopen_after(tab, 4)
  check(tab, "Basil", "Wet, left it")
  expect winter_range(tab, "Basil") == "4–7 days"
  expect marks(tab, "Basil") == [false, true, true, true, false]

  check(tab, "Basil", "Delete Jan 13, 2028: Wet, not watered")
  tab.click("Delete it")
  tab.click("Close")
  plan(tab, "2028-02-01", "2028-02-08")
  tab.click("Help and settings")
  tab.click("Download a backup")
  restore(tab, "backup.json", tab.downloads()[0].text())
  tab.click("Restore it")
  tab.reload()
  expect winter_range(tab, "Basil") == "4–7 days"
  expect marks(tab, "Basil") == [false, true, true, false]
}

test "a forgotten check before a marked one is marked, and a watering takes no mark away" {
  tab = basil_left_until(15)
  check(tab, "Basil", "Wet, left it")
  expect marks(tab, "Basil") == [false, true] and winter_range(tab, "Basil") == "3–7 days"
  check_on(tab, "Basil", "2028-01-10", "Damp, left it")
  expect marks(tab, "Basil") == [false, true, true] and winter_range(tab, "Basil") == "3–7 days"
  check_on(tab, "Basil", "2028-01-12", watered)
  expect marks(tab, "Basil") == [false, true, false, true]
  expect outlook(tab, "Basil")[..2] == ["Jan 12", "3–7 days"]
}

test "a mark outlasts an early return, a backup and the forgotten watering before it" {
  set_time_limit(120s)
  tab = basil_left_until(13)
  check(tab, "Basil", "Damp, left it")
  tab.click("Trip")
  tab.click("I'm back")
  back_up_and_restore(tab)
  expect tab.texts(css(".welcome legend")) == ["Thu, Jan 6", "Tue, Jan 11"]
  expect tab.texts(css(".reason")) == ["It has a later entry.", "It has a later entry."]

  check_on(tab, "Basil", "2028-01-11", watered)
  expect timing(tab) == ([false, false, true], "3–7 days") and outlook(tab, "Basil")[2] == "Jan 16"
  expect tab.texts(css(".reason"))
    == ["It has a later entry.", "It already has a watering on that day."]
}

test "a mark and its entry's Delete button fit a phone" {
  tab = come_home()
  tab.resize(360, 740)
  check(tab, "Basil", "Damp, left it")
  open_pot(tab, "Basil")
  for target in [css(".untimed"), "Delete Jan 13, 2028: Damp, not watered"] {
    bounds = tab.bounding_box(target)
    expect bounds.x + bounds.width <= 360.0
  }
}
