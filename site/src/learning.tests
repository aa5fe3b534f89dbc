import test_tabs { BrowserTab, css }
import ./rules/diary { Diary }
import ./rules/pot { Event }
import ./scenes {
  add, check, home_with, learned_home, open_pot, open_with, outlook, read_panel, reopen_after,
  saved, small_home, winter_range,
}

with test_tabs

test "each season has its range, and says where that comes from" {
  tab = open_with(learned_home())
  open_pot(tab, "Granny")
  expect tab.texts(css(".season strong")) == ["2–5 days", "6–8 days"]
  expect tab.texts(css(".season small"))
    == ["No timed checks yet. Borrowing from its own winter.", "From 2 timed checks."]

  // Three parts of 90.2% to one of the guide make 92.6%, which takes 4.8–11.2 days to 4.4–10.4.
  tab.click("Close")
  open_pot(tab, "Fern")
  expect tab.texts(css(".season strong")) == ["2–6 days", "4–10 days"]
  expect tab.texts(css(".season small")) == [
    "No timed checks yet. This is a rule of thumb.",
    "No timed checks yet. Borrowing from Granny.",
  ]
}

test "a long list of lenders is cut short" {
  var home = small_home()
  for name in ["Ann", "Bea", "Cy", "Di", "Ed"] {
    add(edit home, name, :other_fern, [(-9, :watered), (-1, :checked(:dry, true))])
  }

  tab = open_with(home)
  open_pot(tab, "Fern")
  expect tab.texts(css(".season small"))[1]
    == "No timed checks yet. Borrowing from Ann, Bea and 3 more."
}

test "the chart puts each check at its date and its days after watering" {
  tab = open_with(learned_home())
  open_pot(tab, "Granny")
  expect tab.texts(css(".tick")) == ["0", "3", "6", "9", "12"]

  // Today is at x = 345, and each day of drying is 112 / 12 above y = 130.
  expect tab.count(css(".clue")) == 2
  expect tab.attribute(css(".clue:has([data-feel=damp])"), "transform") == "translate(342 74.0)"
  expect tab.attribute(css(".clue:has([data-feel=dry])"), "transform") == "translate(343 64.7)"

  // The band is from 144 to 201 hours today, and from 53 to 124 in July.
  corners = tab.attribute(css("polygon.band"), "points") else ""
  for corner in ["345,74.0", "345,51.8", "170,109.4", "170,81.8"] {
    expect corners.contains(corner)
  }
}

test "the table has every pot's times, with the quickest first" {
  tab = open_with(learned_home())
  tab.click("Drying times")
  expect tab.texts(css("tbody strong")) == ["Basil", "Fern", "Granny", "Spike"]
  expect tab.texts(css(".now")) == ["About 5 days", "About 7 days", "About 7 days", "About 40 days"]
  expect tab.texts(css("[data-season=summer] b"))
    == ["2–4 days", "2–6 days", "2–5 days", "11–25 days"]
  expect tab.texts(css("[data-season=winter] b"))
    == ["3–7 days", "4–10 days", "6–8 days", "24–56 days"]

  // The cactus's winter bar skips 23 of the 56 slots, and fills 33.
  bar = tab.attribute(css("tr:last-child [data-season=winter] .track span"), "style") else ""
  expect bar.contains("margin-left: 41%") and bar.contains("width: 58%")
}

fn crowded_home(pots: Int) -> Diary {
  var home = small_home()
  for number in home.pots.size..pots { add(edit home, "Ivy {number}", :ivy, []) }
  home
}

fn remove_first_in_table(tab: BrowserTab) {
  tab.click(css("tbody tr:first-child .pot-link"))
  tab.click("Remove")
  tab.click("Remove it")
}

test "the table keeps its page buttons when a removal leaves 25 pots, at 10 to a page" {
  tab = open_with(crowded_home(26))
  tab.click("Drying times")
  tab.type("Rows per page", "10")
  remove_first_in_table(tab)
  expect tab.count(css("tbody tr")) == 10 and tab.is_visible(css("nav button", text: "3"))
}

test "this week's time follows the season" {
  var home = small_home()
  home.hemisphere = :south
  tab = open_with(home)
  tab.click("Drying times")
  expect tab.texts(css(".now")) == ["About 3 days", "About 4 days", "About 18 days"]
}

test "a pot that moves keeps what it has learned, scaled for the new room" {
  var home = learned_home()
  home.move_pot(home.pots[3].id, home.rooms[1].id)
  tab = open_with(home)
  open_pot(tab, "Granny")

  // This is 75.5% to 105% of the guide's 10 days.
  expect tab.texts(css(".season strong"))[1] == "7–11 days" and tab.count(css(".clue")) == 0
  expect tab.is_visible("Checks from a different kind of room still count, but aren't drawn.")
}

test "a wet check counts once a day, however often it's recorded" {
  tab = open_with(home_with("Basil", :basil, [(-12, :watered)]))
  for _ in 0..3 {
    check(tab, "Basil", "Wet, left it")
    expect outlook(tab, "Basil") == ["Dec 20", "4–11 days", "Jan 4"]
  }

  expect saved(tab).pots[0].entries.size == 4
}

test "a wet check counts once a day in a saved diary, and the next day's is timed" {
  wet = Event.checked(:wet, false)
  var tab = open_with(home_with("Basil", :basil, [(-12, :watered), (0, wet), (0, wet), (0, wet)]))
  expect winter_range(tab, "Basil") == "4–11 days"
  tab = reopen_after(tab, 1)
  check(tab, "Basil", "Wet, left it")
  expect winter_range(tab, "Basil") == "7–16 days"
}

test "a second check that doesn't count for the day still moves the dates, and records a watering" {
  tab = open_with(home_with("Basil", :basil, [(-12, :watered)]))
  check(tab, "Basil", "Damp, left it")
  expect outlook(tab, "Basil") == ["Dec 20", "4–11 days", "Jan 2"]
  check(tab, "Basil", "Wet, left it")
  expect outlook(tab, "Basil") == ["Dec 20", "4–11 days", "Jan 4"]
  check(tab, "Basil", "Damp, watered it")
  expect outlook(tab, "Basil") == ["Jan 1", "4–11 days", "Jan 9"]
}

test "a dry check is timed even if the pot was found wet earlier that day" {
  tab = open_with(home_with("Basil", :basil, [(-5, :watered)]))
  check(tab, "Basil", "Wet, left it")
  expect outlook(tab, "Basil") == ["Dec 27", "4–7 days", "Jan 3"]
  check(tab, "Basil", "Dry, watered it")
  expect outlook(tab, "Basil") == ["Jan 1", "4–6 days", "Jan 6"]
  expect read_panel(tab, "Basil", ".season small")[1] == "From 2 timed checks."
}
