// How the sitter's visits and the checks around them bear on each other.
import json
import test_tabs { BrowserTab, role }
import ./rules/care { Care }
import ./rules/diary { Diary, Trip }
import ./scenes {
  basil_left_until, check, check_on, has_reminder, home_with, marks, new_year, open_with, plan,
  reopen_after, watered, winter_range,
}

with test_tabs

const first_visit = "Thu, Jan 6: Basil (Hall)"
const second_visit = "Tue, Jan 11: Basil (Hall)"

// The basil's marks, and its range.
fn timing(tab: BrowserTab) -> (List<Bool>, Text) {
  (marks(tab, "Basil"), winter_range(tab, "Basil"))
}

test "a check isn't timed across a visit if she's home early, and the reminder comes first" {
  tab = basil_left_until(13)
  expect has_reminder(tab, "Basil")
  check(tab, "Basil", "Wet, left it")
  expect timing(tab) == ([false, true], "3–7 days") and not has_reminder(tab, "Basil")
}

test "a check that's dated before any visit is timed, though the reminder shows" {
  tab = basil_left_until(13)
  check_on(tab, "Basil", "2028-01-05", "Wet, left it")
  expect timing(tab) == ([false, false], "4–7 days") and has_reminder(tab, "Basil")
}

test "a check is timed across a visit that was unticked" {
  tab = basil_left_until(15)
  tab.click(second_visit)
  tab.click("Record these")
  expect not has_reminder(tab, "Basil")
  check(tab, "Basil", "Wet, left it")
  expect timing(tab) == ([false, false, false], "4–11 days")
}

test "a forgotten check isn't timed across a visit, even if the list was skipped" {
  tab = basil_left_until(17)
  if each(false, true) { tab.click("Skip") }
  check(tab, "Basil", watered)
  check_on(tab, "Basil", "2028-01-15", "Wet, left it")
  expect timing(tab) == ([false, true, false], "3–7 days")
}

test "a check isn't timed across the later visits of a trip that was extended" {
  var tab = basil_left_until(8, returns: "2028-01-08")
  plan(tab, "2028-01-01", "2028-01-22")
  tab.click("Shelves")
  expect tab.is_checked(first_visit)
  tab.click("Record these")
  tab = reopen_after(tab, 14)
  expect has_reminder(tab, "Basil")
  check(tab, "Basil", "Wet, left it")
  expect timing(tab) == ([false, false, true], "3–7 days")
}

test "an old check keeps its timing, and a forgotten one that would undo that is refused" {
  var home = home_with("Basil", :basil, [(0, :watered), (12, :checked(:wet, false))])
  care = Care { pot_id: home.pots[0].id, visits: [new_year + 5, new_year + 10] }
  home.set_trip(Trip { leaves: new_year, returns: new_year + 14, plan: :fixed([care]) }, new_year)
  tab = reopen_after(open_with(Diary()), 12)
  tab.store(:local, "diary", json.encode(home))
  expect timing(tab) == ([false, false], "4–11 days")
  check_on(tab, "Basil", "2028-01-12", "Damp, left it")
  expect tab.texts(role(:alert)) == [
    "That would change a drying time, which an untimed check after a trip never does. If it was watered while you were away, record that first.",
  ]

  tab.click("Close")
  check_on(tab, "Basil", "2028-01-11", watered)
  check_on(tab, "Basil", "2028-01-12", "Damp, left it")
  expect timing(tab) == ([false, false, false, false], "3–7 days")
}
