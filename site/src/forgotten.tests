// Entries that are dated before a pot's latest one.
import test_tabs { BrowserTab, open_tab, role }
import ./rules/diary { Diary }
import ./rules/pot { Event }
import ./scenes {
  add, back_up_and_restore, check, check_on, home_with, open_with, outlook, read_panel, saved,
  watered, winter_range,
}

with test_tabs

// From the oldest to the newest.
fn entries(tab: BrowserTab, name: Str) -> List<Text> {
  found = read_panel(tab, name, ".history :is(.date, .what)")
  found.chunks(2).map(it => it.join(": ")).reversed()
}

test "a forgotten watering mends the range, and Undo takes it back" {
  home = home_with("Basil", :basil, [(-12, :watered), (0, :checked(:wet, false))])
  tab = open_with(home)
  expect winter_range(tab, "Basil") == "4–11 days"
  check_on(tab, "Basil", "2027-12-30", watered)
  expect tab.is_visible("Basil: watered. Next watering in 3 days.")
  expect entries(tab, "Basil")
    == ["Dec 20, 2027: Watered", "Dec 30, 2027: Watered", "Jan 1, 2028: Wet, not watered"]
  expect outlook(tab, "Basil") == ["Dec 30", "3–7 days", "Jan 4"]

  tab.click("Undo")
  expect saved(tab).pots == home.pots and outlook(tab, "Basil")[..2] == ["Dec 20", "4–11 days"]
}

test "an earlier watering leaves the last one alone, and outlasts a reload and a backup" {
  tab = open_with(home_with("Fern", :boston_fern, [(-18, :watered), (-2, :checked(:dry, true))]))
  expect outlook(tab, "Fern") == ["Dec 30", "5–11 days", "Jan 7"]
  check_on(tab, "Fern", "2027-12-22", "Dry, watered it")
  expect outlook(tab, "Fern") == ["Dec 30", "5–8 days", "Jan 6"]
  tab.reload()
  expect outlook(tab, "Fern") == ["Dec 30", "5–8 days", "Jan 6"]
  back_up_and_restore(tab)
  expect outlook(tab, "Fern") == ["Dec 30", "5–8 days", "Jan 6"]
}

fn dried_today() -> Diary {
  home_with("Fern", :boston_fern, [(-10, :watered), (0, :checked(:dry, true))])
}

test "a forgotten check is timed from the watering before it" {
  tab = open_with(dried_today())
  expect winter_range(tab, "Fern") == "5–10 days"
  check_on(tab, "Fern", "2027-12-30", "Damp, left it")
  expect outlook(tab, "Fern") == ["Jan 1", "7–10 days", "Jan 10"]
}

test "a forgotten check is still timed if the pot has since moved to another kind of room" {
  var home = dried_today()
  home.move_pot(home.pots[0].id, home.add_room("Bathroom", :humid))
  tab = open_with(home)
  expect winter_range(tab, "Fern") == "6–13 days"
  check_on(tab, "Fern", "2027-12-30", "Damp, left it")
  expect winter_range(tab, "Fern") == "9–13 days"
}

test "a forgotten watering goes after that day's check" {
  damp = Event.checked(:damp, false)
  tab = open_with(home_with("Fern", :boston_fern, [(-10, :watered), (-4, damp), (0, damp)]))
  expect winter_range(tab, "Fern") == "9–12 days"
  check_on(tab, "Fern", "2027-12-28", watered)
  expect entries(tab, "Fern")[1..3] == ["Dec 28, 2027: Damp, not watered", "Dec 28, 2027: Watered"]
  expect outlook(tab, "Fern") == ["Dec 28", "6–11 days", "Jan 6"]
}

test "an early repotting, a date to come and a pot with an entry in the future are refused" {
  var home = home_with("Fern", :boston_fern, [(-10, :watered), (-2, :watered)])
  add(edit home, "Basil", :basil, [(-12, :watered), (366, :watered)])
  tab = open_with(home)
  check_on(tab, "Fern", "2028-01-02", watered)
  expect tab.texts(role(:alert)) == ["That date hasn't come yet."]
  tab.click("It was today")
  tab.click("Repot")
  tab.type("Repotted on", "2027-12-26")
  tab.click("Record it")
  expect tab.texts(role(:alert)) == [
    "Its diary already goes up to Dec 30, 2027. Choose that day or a later one, or delete the newer entries.",
  ]

  tab.reload()
  refusal = "Its diary already goes up to Jan 1, 2029. Delete the entries that are in the future, or correct the clock."
  check(tab, "Basil", watered)
  expect tab.texts(role(:alert)) == [refusal]
  tab.click("Close")
  check_on(tab, "Basil", "2027-12-30", watered)
  expect tab.texts(role(:alert)) == [refusal] and saved(tab) == home
}

test "a forgotten wet check is refused just if it would bring a watering forward" {
  tab = open_with(dried_today())
  check_on(tab, "Fern", "2027-12-29", "Wet, watered it")
  expect tab.texts(role(:alert)) == [
    "That would bring the next watering of Fern forward, which finding the soil wet never does. Record it as “Watered without feeling it” instead.",
  ]
  expect saved(tab) == dried_today()

  // A second watering on the first one's day leaves the drying as long as it was.
  tab.type("Date", "2027-12-22")
  tab.click("Wet, watered it")
  expect entries(tab, "Fern")[1] == "Dec 22, 2027: Wet, watered"
}

test "an entry can go before the first, and its Undo keeps what another tab has added" {
  tab = open_with(home_with("Basil", :basil, [(-7, :watered)]))
  other = open_tab("/")
  check(tab, "Basil", "It was another day")
  check_on(other, "Basil", "2027-12-20", watered)
  tab.type("Date", "2027-12-24")
  tab.click("Dry, left it")
  check(other, "Basil", "Damp, left it")
  expect entries(other, "Basil")[1] == "Dec 24, 2027: Dry, not watered"
  tab.click("Undo")
  expect entries(other, "Basil")
    == ["Dec 20, 2027: Watered", "Dec 25, 2027: Watered", "Jan 1, 2028: Damp, not watered"]
}
