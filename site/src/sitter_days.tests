// Planning around the days on which the sitter can come.
import test_tabs { BrowserTab, css }
import ./rules/weekdays { Weekday }
import ./scenes {
  add, four_pots, group, home_with, new_year, note, open_with, plan, plan_with, twice_a_week, waits,
}

with test_tabs

test "every sitter's day starts ticked, so each pot is visited on its due day" {
  tab = open_with(four_pots())
  plan(tab, "2028-01-01", "2028-01-15")
  expect Weekday.all.all(day => tab.is_checked(day.label))
  expect note(tab)
    == ["Thu, Jan 6: Basil (Hall)", "Fri, Jan 7: Fern (Hall)", "Tue, Jan 11: Basil (Hall)"]
  expect waits(tab) == []
}

test "a sitter who comes twice a week waters early, and the ticks are saved" {
  tab = open_with(four_pots())
  plan_with(tab, [:wednesday, :saturday])
  tab.reload()
  tab.click("Trip")
  expect note(tab) == twice_a_week and waits(tab) == []
  expect Weekday.all.filter(day => tab.is_checked(day.label)) == [:wednesday, :saturday]
  expect group(tab, "Will last") == ["Pothos"] and group(tab, "Fine") == ["Spike"]
}

test "a pot that's still wet on the sitter's day waits for the next" {
  tab = open_with(four_pots())
  plan_with(tab, [:monday])
  expect note(tab) == ["Mon, Jan 3: Fern (Hall)", "Mon, Jan 10: Basil (Hall), Fern (Hall)"]
  expect tab.texts(css(".sat small"))
    == ["Sitter: Mon, Jan 10", "Dry for up to 4 days", "Sitter: Mon, Jan 3 · Mon, Jan 10"]

  // That's from five days into fourteen until nine.
  style = tab.attribute(css(".dry-stretch"), "style") else ""
  expect style.contains("35%") and style.contains("36%")
}

test "a pot gives its longest wait, and its timeline shows each one" {
  tab = open_with(four_pots())
  plan_with(tab, [:saturday])
  expect note(tab) == ["Sat, Jan 8: Basil (Hall), Fern (Hall)"]
  expect waits(tab) == ["Dry for up to 2 days", "Dry for up to 1 day"]
  expect tab.count(css(".dry-stretch")) == 3

  // The basil now waits for two days, and then for one.
  plan_with(tab, [:saturday], returns: "2028-01-14")
  expect waits(tab)[0] == "Dry for up to 2 days"
}

test "with no day ticked there's no note, but the pots still need a sitter" {
  tab = open_with(four_pots())
  plan_with(tab, [])
  expect tab.count(css(".note")) == 0 and tab.is_visible("2 pots need a sitter")
  expect waits(tab) == ["Dry for up to 9 days", "Dry for up to 8 days"]
  expect group(tab, "Will last") == ["Pothos"] and group(tab, "Fine") == ["Spike"]
}

test "a pot with an entry in the future has no plan, until that's deleted" {
  var home = four_pots()
  _ = home.record(home.pots[0].id, new_year + 366, :watered)
  tab = open_with(home)
  plan_with(tab, [:wednesday, :saturday])
  expect group(tab, "Check its dates") == ["Basil"] and group(tab, "Fine") == ["Spike"]
  expect note(tab) == ["Wed, Jan 5: Fern (Hall)", "Wed, Jan 12: Fern (Hall)"]
  expect tab.texts(css(".unplanned"))
    == ["Basil (Hall) has no plan, because of an entry in the future. Check its dates."]
  expect tab.bounding_box(css(".unplanned")).y < tab.bounding_box(css(".note")).y

  tab.click(css("section[aria-label='Check its dates'] button"))
  tab.click("Delete Jan 1, 2029: Watered")
  tab.click("Delete it")
  tab.click("Close")
  expect tab.count(css(".unplanned")) == 0 and note(tab) == twice_a_week
}

// The note's last line, which has to be the same when it's copied.
fn closing(tab: BrowserTab) -> Text {
  shown = tab.texts(css(".note p"))[1]
  tab.click("Copy the note")
  expect (tab.copied() else "").ends_with("\n\n{shown}")
  shown
}

test "the note doesn't say that the others need nothing while a pot gets no visit" {
  var home = home_with("Basil", :basil, [(0, :watered)])
  add(edit home, "Fern", :boston_fern, [(-2, :watered)])
  tab = open_with(home)
  plan_with(tab, [:monday], returns: "2028-01-10")
  expect tab.texts(css(".sat small"))[0] == "No visit" and group(tab, "Need a sitter")[0] == "Basil"
  expect note(tab) == ["Mon, Jan 3: Fern (Hall)"] and closing(tab) == "Thank you!"

  plan_with(tab, weekdays.every_day, returns: "2028-01-10")
  expect closing(tab) == "The others need nothing. Thank you!"
}

test "the note says that the others need nothing once every pot has a plan, even if one has to wait" {
  var home = four_pots()
  _ = home.record(home.pots[3].id, new_year + 366, :watered)
  tab = open_with(home)
  plan_with(tab, [:monday])
  expect group(tab, "Check its dates") == ["Spike"] and closing(tab) == "Thank you!"

  tab.click(css("section[aria-label='Check its dates'] button"))
  tab.click("Delete Jan 1, 2029: Watered")
  tab.click("Delete it")
  tab.click("Close")
  expect waits(tab) == ["Dry for up to 4 days"]
  expect closing(tab) == "The others need nothing. Thank you!"
}
