import test_tabs { css, wait }
import ./scenes { add, home_with, labels, open_with, small_home }

with test_tabs

test "today's list has the most urgent pot first, and empties as they're checked" {
  tab = open_with(small_home())
  expect tab.texts(css(".count")) == ["2 pots to check today"]
  expect tab.texts(css(".due strong")) == ["Basil", "Fern"]
  expect tab.texts(css(".due small")) == ["Watered 7 days ago", "Watered 6 days ago"]
  expect tab.texts(css(".due .need")) == ["Likely dry", "Could be dry"]

  tab.click("Check Basil")
  tab.click("Dry, watered it")
  expect tab.texts(css(".count")) == ["1 pot to check today"]
  tab.click("Check Fern")
  tab.click("Damp, left it")
  expect tab.is_visible("No pots to check today.")

  // The fern now takes at least 6 days, and damp soil gets an eighth of that, rounded up.
  expect tab.texts(css(".later li")) == ["Sun, Jan 2 Fern", "Tue, Jan 4 Basil"]

  wait(48h)
  expect tab.texts(css(".todays-list h2")) == ["Mon, Jan 3"]
    and tab.texts(css(".due strong")) == ["Fern"]
}

test "a pot with an entry in the future is last on today's list, until that's deleted" {
  var home = home_with("Basil", :basil, [(-7, :watered), (366, :watered)])
  add(edit home, "Fern", :boston_fern, [])
  tab = open_with(home)
  expect tab.texts(css(".due strong")) == ["Fern", "Basil"]
  expect tab.texts(css(".due .need")) == ["First check", "Check its dates"]
  expect labels(tab) == ["Check its dates", "First check"]

  tab.click("Check Basil")
  expect tab.texts(css(".pot-sheet .alert")) == [
    "Its latest entry is dated Jan 1, 2029. Delete the entries that are in the future, or correct the clock.",
  ]
  tab.click("Delete Jan 1, 2029: Watered")
  tab.click("Delete it")
  expect tab.count(css(".pot-sheet .alert")) == 0
  tab.click("Close")
  expect tab.texts(css(".due strong")) == ["Basil", "Fern"]
  expect tab.texts(css(".due .need")) == ["Likely dry", "First check"]
}

test "an entry that's dated tomorrow is an ordinary one once that day comes" {
  tab = open_with(home_with("Basil", :basil, [(1, :watered)]))
  expect labels(tab) == ["Check its dates"] and tab.texts(css(".due strong")) == ["Basil"]
  wait(24h)
  expect labels(tab) == ["Water in 5 days"] and tab.is_visible("No pots to check today.")
}
