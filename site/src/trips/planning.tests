// Planning a trip, before the owner has left.
import test_tabs { css, role, wait }
import ../rules/weekdays { Weekday }
import ../scenes {
  check, four_pots, group, home_with, new_year, note, open_with, plan, plan_with, reopen_after,
  small_home, twice_a_week, waits,
}

with test_tabs

// The dates

test "dates that make no trip are explained" {
  tab = open_with(small_home())
  for (leaves, returns, problem) in [
    ("", "2028-01-09", "both dates"),
    ("2028-01-09", "2028-01-09", "after the day you leave"),
    ("2027-12-20", "2028-01-01", "already over"),
    ("2028-01-02", "2028-05-02", "up to 120 days"),
    ("1928-01-02", "2028-01-09", "Check the year"),
  ] {
    plan(tab, leaves, returns)
    expect tab.has_text(role(:alert), problem) and tab.count(css(".plan")) == 0
  }
}

test "a trip goes when it's forgotten, or when it's over" {
  tab = open_with(small_home())
  plan(tab, "2028-01-01", "2028-01-02")
  tab.click("Forget it")
  expect tab.count(css(".plan")) == 0
  plan(tab, "2028-01-01", "2028-01-02")
  expect tab.is_visible("No pots need a sitter")
  wait(24h)
  expect tab.count(css(".plan")) == 0
}

// What each pot needs

test "a week away needs a sitter only for the basil" {
  tab = open_with(small_home())
  wait(24h)
  plan(tab, "2028-01-02", "2028-01-09")
  tab.reload()
  tab.click("Trip")
  expect tab.is_visible("1 pot needs a sitter") and group(tab, "Need a sitter") == ["Basil"]
  expect group(tab, "Will last") == ["Fern"] and group(tab, "Fine") == ["Spike"]
  expect tab.texts(css(".sat small")) == ["Water it as you leave. Sitter: Fri, Jan 7"]

  // That's five days into seven.
  expect (tab.attribute(css(".drop:not(.own)"), "style") else "").contains("71%")
}

test "a pot that's found wet on leaving is left to the sitter, and the plan then stays" {
  tab = open_with(small_home())
  check(tab, "Fern", "Wet, left it")
  plan(tab, "2028-01-01", "2028-01-06")
  expect group(tab, "Need a sitter") == ["Fern"] and group(tab, "Will last") == ["Basil"]
  expect tab.texts(css(".sat small")) == ["Sitter: Tue, Jan 4"]

  // She has gone without recording a watering of the basil, which is taken to have had it.
  wait(48h)
  expect note(tab) == ["Tue, Jan 4: Fern (Hall)"]
  expect group(tab, "Will last") == ["Basil"]
}

test "a pot that's found damp after its watering isn't watered again on leaving" {
  var tab = open_with(home_with("Fern", :boston_fern, [(-8, :watered)]))
  check(tab, "Fern", "Dry, watered it")
  check(tab, "Fern", "Damp, left it")
  plan(tab, "2028-01-01", "2028-01-15")
  expect tab.texts(css(".sat small")) == ["Sitter: Sat, Jan 8"]
  tab = reopen_after(tab, 14)
  expect tab.texts(css(".welcome legend")) == ["Sat, Jan 8"]
}

test "a pot with an entry in the future has no plan, until that's deleted" {
  var home = four_pots()
  _ = home.record(home.pots[0].id, new_year + 366, :watered)
  tab = open_with(home)
  plan_with(tab, [:wednesday, :saturday])
  expect group(tab, "Check its dates") == ["Basil"] and group(tab, "Fine") == ["Spike"]
  expect note(tab) == ["Wed, Jan 5: Fern (Hall)", "Wed, Jan 12: Fern (Hall)"]
  expect tab.texts(css(".unplanned"))
    == ["Basil (Hall) has no plan, because of an entry in the future. Check its dates."]
  expect tab.bounding_box(css(".unplanned")).y < tab.bounding_box(css(".note")).y

  tab.click(css("section[aria-label='Check its dates'] button"))
  tab.click("Delete Jan 1, 2029: Watered")
  tab.click("Delete it")
  tab.click("Close")
  expect tab.count(css(".unplanned")) == 0 and note(tab) == twice_a_week
}

// The sitter's days

test "every sitter's day starts ticked, so each pot is visited on its due day" {
  tab = open_with(four_pots())
  plan(tab, "2028-01-01", "2028-01-15")
  expect Weekday.all.all(day => tab.is_checked(day.label))
  expect note(tab)
    == ["Thu, Jan 6: Basil (Hall)", "Fri, Jan 7: Fern (Hall)", "Tue, Jan 11: Basil (Hall)"]
  expect waits(tab) == []
}

test "a sitter who comes twice a week waters early, and the ticks are saved" {
  tab = open_with(four_pots())
  plan_with(tab, [:wednesday, :saturday])
  tab.reload()
  tab.click("Trip")
  expect note(tab) == twice_a_week and waits(tab) == []
  expect Weekday.all.filter(day => tab.is_checked(day.label)) == [:wednesday, :saturday]
  expect group(tab, "Will last") == ["Pothos"] and group(tab, "Fine") == ["Spike"]
}

test "a pot that's still wet on the sitter's day waits for the next" {
  tab = open_with(four_pots())
  plan_with(tab, [:monday])
  expect note(tab) == ["Mon, Jan 3: Fern (Hall)", "Mon, Jan 10: Basil (Hall), Fern (Hall)"]
  expect tab.texts(css(".sat small"))
    == ["Sitter: Mon, Jan 10", "Dry for up to 4 days", "Sitter: Mon, Jan 3 · Mon, Jan 10"]

  // That's from five days into fourteen until nine.
  style = tab.attribute(css(".dry-stretch"), "style") else ""
  expect style.contains("35%") and style.contains("36%")
}

test "a pot gives its longest wait, and its timeline shows each one" {
  tab = open_with(four_pots())
  plan_with(tab, [:saturday])
  expect note(tab) == ["Sat, Jan 8: Basil (Hall), Fern (Hall)"]
  expect waits(tab) == ["Dry for up to 2 days", "Dry for up to 1 day"]
  expect tab.count(css(".dry-stretch")) == 3

  // The basil now waits for two days, and then for one.
  plan_with(tab, [:saturday], returns: "2028-01-14")
  expect waits(tab)[0] == "Dry for up to 2 days"
}

test "with no day ticked there's no note, but the pots still need a sitter" {
  tab = open_with(four_pots())
  plan_with(tab, [])
  expect tab.count(css(".note")) == 0 and tab.is_visible("2 pots need a sitter")
  expect waits(tab) == ["Dry for up to 9 days", "Dry for up to 8 days"]
  expect group(tab, "Will last") == ["Pothos"] and group(tab, "Fine") == ["Spike"]
}
