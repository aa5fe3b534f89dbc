// What happens once a trip is over.
import test_tabs { css }
import ./scenes { away_until, has_reminder, reopen_after }

with test_tabs

test "coming back is offered from the day after leaving, and drops that day's visits" {
  var tab = away_until(1)
  tab.click("Trip")
  expect not tab.is_visible("I'm back")
  tab = reopen_after(tab, each(1, 4))
  tab.click("Trip")
  tab.click("I'm back")
  expect not has_reminder(tab, "Fern")
  tab.click("Trip")
  expect tab.count(css(".plan")) == 0 and not tab.is_visible("I'm back")
}
