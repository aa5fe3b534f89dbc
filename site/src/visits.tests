// How the sitter's visits and the checks around them bear on each other.
import test_tabs { BrowserTab, css }
import ./scenes {
  basil_left_until, check, check_on, first_visit, marks, new_year, note, plan, reopen_after, saved,
  second_visit, waits, winter_range,
}

with test_tabs

fn waterings(tab: BrowserTab) -> List<Int> {
  saved(tab).pots[0].entries.filter(it => it.event.is_watering()).map(it => it.day - new_year + 1)
}

test "a visit that left the pot alone stays in the note, and starts unticked in the list" {
  set_time_limit(120s)
  var tab = basil_left_until(6)
  check(tab, "Basil", "Wet, left it")
  expect marks(tab, "Basil") == [false, false] and winter_range(tab, "Basil") == "4–7 days"
  tab.click("Trip")
  expect note(tab) == [first_visit, second_visit]

  tab = reopen_after(tab, 9)
  for _ in 0..2 {
    expect not tab.is_checked(first_visit) and tab.is_checked(second_visit)
    expect tab.texts(css(".reason")) == ["It was checked and left on that day."]
    tab.reload()
  }

  was_made = each(false, true)
  if was_made { tab.click(first_visit) }
  tab.click("Record these")
  expect waterings(tab) == if was_made { [1, 6, 11] } else { [1, 11] }
}

test "a check that's added while the list shows unticks its visit, whatever was pressed before" {
  tab = basil_left_until(15)
  for _ in 0..each(1, 2) { tab.click(first_visit) }
  check_on(tab, "Basil", "2028-01-06", "Damp, left it")
  expect not tab.is_checked(first_visit) and tab.is_checked(second_visit)
}

test "planning again drops a visit that left the pot alone" {
  is_wet = each(true, false)
  var tab = basil_left_until(6)
  check(tab, "Basil", if is_wet { "Wet, left it" } else { "Dry, left it" })
  tab = reopen_after(tab, 1)
  plan(tab, "2028-01-01", "2028-01-15")
  if is_wet {
    expect note(tab) == ["Sat, Jan 8: Basil (Hall)", "Fri, Jan 14: Basil (Hall)"]
      and waits(tab) == []
  } else {
    expect note(tab) == ["Fri, Jan 7: Basil (Hall)", second_visit]
    expect waits(tab) == ["Dry for up to 1 day"]
  }
}
