// Forgetting or replacing a trip that's under way.
import json
import test_tabs { BrowserTab, css, open_tab, wait }
import ./scenes {
  basil_left_until, has_reminder, labels, new_year, note, plan, reopen_after, saved, small_home,
}

with test_tabs

fn is_asking(tab: BrowserTab) -> Bool { tab.is_visible("Drop the trip that you're on?") }

fn press(tab: BrowserTab, is_forgetting: Bool) {
  tab.click("Trip")
  if is_forgetting { tab.click("Forget it") } else { plan(tab, "2028-02-05", "2028-02-12") }
}

test "dropping a trip that's under way asks first, and declining changes nothing" {
  var tab = basil_left_until(14)
  before = saved(tab)
  for is_forgetting in [false, true] {
    press(tab, is_forgetting)
    expect is_asking(tab)
    expect tab.is_visible(
      "This trip's waterings will be lost. If you're home, “I'm back” keeps them."
    )
    tab.click("Cancel")
    expect saved(tab) == before
  }

  tab = reopen_after(tab, 1)
  expect tab.texts(css(".welcome legend")) == ["Thu, Jan 6", "Tue, Jan 11"]
}

test "agreeing to drop a trip that's under way forgets or replaces it, and leaves no list" {
  is_forgetting = each(false, true)
  var tab = basil_left_until(14)
  press(tab, is_forgetting)
  tab.click("Drop it")
  expect tab.count(css(".plan")) == if is_forgetting { 0 } else { 1 }
  expect tab.value("Leaving") == if is_forgetting { "2028-01-15" } else { "2028-02-05" }
  tab = reopen_after(tab, 1)
  expect not tab.is_visible("Welcome back")
}

test "a trip is dropped without asking on its day of leaving" {
  tab = basil_left_until(1)
  before = saved(tab)
  press(tab, each(false, true))
  expect not is_asking(tab) and saved(tab).trip != before.trip
}

test "a trip is planned again without asking if it keeps its day of leaving" {
  tab = basil_left_until(14)
  plan(tab, "2028-01-01", "2028-01-18")
  expect not is_asking(tab) and note(tab).last() == "Sun, Jan 16: Basil (Hall)"
}

test "a tab that hasn't heard of a trip that's under way still asks before replacing it" {
  tab = basil_left_until(14)
  away = saved(tab)
  tab.store(:local, "diary", json.encode(small_home()))
  tab.click("Trip")
  tab.store(:local, "diary", json.encode(away), is_heard: false)
  plan(tab, "2028-02-05", "2028-02-12")
  expect is_asking(tab) and saved(tab) == away
}

test "a yes doesn't drop some other trip that another tab has begun meanwhile" {
  tab = basil_left_until(14)
  press(tab, is_forgetting: true)
  other = open_tab("/")
  plan(other, "2028-01-10", "2028-01-20")
  other.click("Drop it")
  tab.click("Drop it")
  expect tab.is_visible("The trip has just changed, so nothing was dropped.")
  expect saved(tab).trip?.leaves == new_year + 9
}

test "a trip is under way once midnight passes, on a Trip screen that's left open" {
  tab = basil_left_until(1)
  tab.click("Trip")
  expect not tab.is_visible("I'm back")
  wait(16h)
  tab.click("Forget it")
  expect is_asking(tab)
  tab.click("Cancel")
  tab.click("I'm back")
  expect not tab.is_visible("Welcome back") and not has_reminder(tab, "Basil")
  expect labels(tab) == ["Water in 4 days"]
}
