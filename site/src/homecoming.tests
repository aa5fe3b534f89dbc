// What happens once a trip is over.
import json
import test_tabs { BrowserTab, css, open_tab }
import ./scenes {
  add, away_until, check, check_on, has_reminder, home_with, marks, open_pot, open_with, plan,
  plan_with, ranges, read_panel, reopen_after, restore, saved, watered, winter_range,
}

with test_tabs

// It's January 1, and she's leaving until the 13th. The basil is due on the 6th, and the cactus on
// the 21st.
fn leave_home() -> BrowserTab {
  var home = home_with("Basil", :basil, [(0, :watered)])
  add(edit home, "Spike", :cactus, [(-20, :watered)])
  tab = open_with(home)
  plan(tab, "2028-01-01", "2028-01-13")
  tab
}

fn come_home() -> BrowserTab { reopen_after(leave_home(), 12) }

test "the reminder outlasts planning the next trip, and forgetting that" {
  tab = come_home()
  plan(tab, "2028-02-01", "2028-02-08")
  expect has_reminder(tab, "Basil")
  tab.click("Trip")
  tab.click("Forget it")
  tab.reload()
  expect has_reminder(tab, "Basil")

  check(tab, "Basil", "Wet, left it")
  expect winter_range(tab, "Basil") == "3–7 days" and not has_reminder(tab, "Basil")
  tab.click("Undo")
  expect has_reminder(tab, "Basil")
}

test "whatever is done about trips, the reminder stays just if its trip reached the day back" {
  set_time_limit(4m)
  (days, changes) = (each(11, 12), each("forget", "plan", "plan forget", "plan go plan go"))
  var tab = reopen_after(leave_home(), days), day = 1 + days
  for change in changes.words() {
    tab.click("Trip")
    match change {
      // This begins before the basil's last watering and has no visits, so it brings no reminder of
      // its own.
      "plan" => plan_with(tab, [], leaves: "2027-12-31", returns: "2028-01-{day + 1}")
      "go" => (tab, day) = (reopen_after(tab, 1), day + 1)
      else => if tab.is_visible("Forget it") { tab.click("Forget it") }
    }

    if tab.is_visible("Drop it") { tab.click("Drop it") }
  }

  was_over = days == 12
  expect has_reminder(reopen_after(tab, 1), "Basil") == was_over
}

test "checks after a missed reminder aren't timed, until the pot is watered" {
  set_time_limit(120s)
  var tab = come_home()
  check(tab, "Basil", "Wet, left it")
  tab = reopen_after(tab, 2)
  check(tab, "Basil", "Damp, left it")
  tab = reopen_after(tab, 1)
  check(tab, "Basil", "Dry, watered it")
  expect winter_range(tab, "Basil") == "3–7 days"
  expect read_panel(tab, "Basil", ".dates dd")[2] == "Fri, Jan 21 in 5 days"

  tab = reopen_after(tab, 4)
  check(tab, "Basil", "Wet, left it")
  expect winter_range(tab, "Basil") == "4–7 days"
  expect marks(tab, "Basil") == [false, true, true, true, false]

  check(tab, "Basil", "Delete Jan 13, 2028: Wet, not watered")
  tab.click("Delete it")
  tab.click("Close")
  plan(tab, "2028-02-01", "2028-02-08")
  tab.click("Help and settings")
  tab.click("Download a backup")
  restore(tab, "backup.json", tab.downloads()[0].text())
  tab.click("Restore it")
  tab.reload()
  expect winter_range(tab, "Basil") == "4–7 days"
  expect marks(tab, "Basil") == [false, true, true, false]
}

test "an untimed check still moves the dates, and a pot with no reminder is timed" {
  tab = come_home()
  check(tab, "Basil", "Wet, left it")
  expect winter_range(tab, "Basil") == "3–7 days" and marks(tab, "Basil") == [false, true]
  expect read_panel(tab, "Basil", ".dates dd")
    == ["Sat, Jan 1 12 days ago", "Fri, Jan 14 tomorrow", "Sat, Jan 15 in 2 days"]

  expect not has_reminder(tab, "Spike")
  check(tab, "Spike", "Wet, left it")
  expect winter_range(tab, "Spike") == "36–57 days" and marks(tab, "Spike") == [false, false]
}

test "a check is timed from the sitter's last watering, once that's recorded" {
  (answer, is_marked) = each((watered, false), ("Dry, watered it", true))
  tab = reopen_after(leave_home(), 13)
  check_on(tab, "Basil", "2028-01-11", answer)
  expect not has_reminder(tab, "Basil")
  check(tab, "Basil", "Wet, left it")
  expect winter_range(tab, "Basil") == "4–7 days"
  expect marks(tab, "Basil") == [false, is_marked, false]
}

test "a check in an open panel is marked by what another tab has recorded meanwhile" {
  (answer, is_marked) = each((watered, false), ("Damp, left it", true))
  tab = come_home()
  open_pot(tab, "Basil")
  check_on(open_tab("/"), "Basil", "2028-01-11", answer)
  tab.click("Wet, left it")
  expect marks(tab, "Basil") == [false, is_marked, is_marked]
}

test "a trip that's forgotten before its day back never happened" {
  var tab = reopen_after(leave_home(), 1)
  tab.click("Trip")
  tab.click("Forget it")
  tab.click("Drop it")
  tab = reopen_after(tab, 11)
  expect not has_reminder(tab, "Basil")
  check(tab, "Basil", "Wet, left it")
  expect winter_range(tab, "Basil") == "4–11 days"
}

test "whatever is felt under the reminder or after it, no pot's ranges change" {
  set_time_limit(4m)
  tab = come_home()

  // The mint would borrow whatever the basil learned.
  var home = saved(tab)
  add(edit home, "Mint", :mint, [])
  for first in ["Wet", "Damp", "Dry"] {
    for (date, second) in [("2028-01-02", "Wet"), ("2028-01-09", "Damp"), ("2028-01-13", "Dry")] {
      tab.store(:local, "diary", json.encode(home))
      before = ranges(tab)
      check_on(tab, "Basil", date, "{first}, left it")
      check(tab, "Basil", "{second}, watered it")
      expect before.size == 6 and ranges(tab) == before
    }
  }
}

test "a mark and its entry's Delete button fit a phone" {
  tab = come_home()
  tab.resize(360, 740)
  check(tab, "Basil", "Damp, left it")
  open_pot(tab, "Basil")
  for target in [css(".untimed"), "Delete Jan 13, 2028: Damp, not watered"] {
    bounds = tab.bounding_box(target)
    expect bounds.x + bounds.width <= 360.0
  }
}

test "after an early return, a pot that had a visit has the reminder though it isn't due" {
  set_time_limit(120s)
  tab = away_until(6)
  tab.click("Trip")
  tab.click("I'm back")
  tab.reload()
  expect has_reminder(tab, "Fern") and not has_reminder(tab, "Spike")
  check(tab, "Fern", "Wet, left it")
  expect marks(tab, "Fern") == [false, true] and winter_range(tab, "Fern") == "5–11 days"
  expect not has_reminder(tab, "Fern")
}

test "coming back is offered from the day after leaving, and drops that day's visits" {
  var tab = away_until(1)
  tab.click("Trip")
  expect not tab.is_visible("I'm back")
  tab = reopen_after(tab, each(1, 4))
  tab.click("Trip")
  tab.click("I'm back")
  expect not has_reminder(tab, "Fern")
  tab.click("Trip")
  expect tab.count(css(".plan")) == 0 and not tab.is_visible("I'm back")
}
