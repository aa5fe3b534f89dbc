import json
import test_tabs { css, open_blank_tab, open_tab, role, wait }
import ./scenes {
  check, labels, learned_home, new_year, open_pot, open_with, read_panel, restore, small_home,
}

with test_tabs

test "a first visit shows the example, until someone starts their own" {
  tab = open_tab("/")
  expect tab.texts(css(".room h2")) == ["Kitchen window", "Living room", "Bathroom"]
  tab.click("Start my own")
  tab.click("Cancel")
  expect tab.count(css(".pot")) == 13

  check(tab, "Basil", "Dry, watered it")
  expect tab.is_visible("Undo")
  tab.click("Start my own")
  tab.click("Empty it")
  expect not tab.is_visible("Undo")
  tab.reload()
  expect tab.is_visible("Add a plant to a shelf to begin.") and not tab.is_visible("Start my own")
  tab.click("Drying times")
  expect tab.is_visible("There are no plants yet.")
  tab.click("Trip")
  expect tab.is_visible("There are no plants to look after yet.")
}

test "README.md's example runs as shown, in January and in July" {
  (days_later, date, next_check, water_due) =
    each((7, "Sat, Jan 8", 3, 5), (190, "Sun, Jul 9", 2, 3))
  tab = open_blank_tab()
  wait(24h * (new_year + days_later) + 9h - (Clock.now() - Moment.epoch()))
  tab.visit("/")
  expect tab.texts(css(".todays-list h2")) == [Text(date)]
  tab.click("Start my own")
  tab.click("Empty it")
  tab.click("Add a plant to Living room")
  tab.type("Kind of plant", "Basil")
  tab.click("Save")
  expect tab.texts(css(".season strong")) == ["2–4 days", "3–7 days"]

  tab.click("Dry, watered it")
  expect tab.is_visible("Basil: dry, watered. Next watering in {water_due} days.")
  expect labels(tab) == ["Water in {water_due} days"]
  expect read_panel(tab, "Basil", ".dates small")
    == ["today", "in {next_check} days", "in {water_due} days"]
}

test "the example's banner can go without its plants" {
  tab = open_tab("/")
  tab.click("Keep them")
  tab.reload()
  expect tab.count(css(".pot")) == 13 and not tab.is_visible("Start my own")
}

test "in the south, January goes by the summer times" {
  tab = open_with(small_home())
  tab.click("Help and settings")
  tab.type("Where you live", "South, with summer in January")
  tab.click("Close")
  expect labels(tab) == ["Likely dry", "Likely dry", "Water in 8 days"]
  expect tab.is_visible("It's summer, when soil dries quickest.")

  // Starting over doesn't move her back to the north.
  tab.click("Help and settings")
  tab.click("Start over")
  tab.click("Empty it")
  tab.reload()
  expect labels(tab) == [] and tab.is_visible("It's summer, when soil dries quickest.")
}

test "a backup brings back the whole diary" {
  tab = open_with(learned_home())
  tab.click("Help and settings")
  tab.click("Download a backup")
  backup = tab.downloads()[0]
  expect backup.name == "watering-diary-2028-01-01.json"
  tab.click("Start over")
  tab.click("Empty it")
  expect tab.count(css(".pot")) == 0
  restore(tab, backup.name, backup.text())
  tab.click("Restore it")
  expect tab.stored(:local, "diary") == json.encode(learned_home())
}

test "restoring a plant that was removed doesn't open its panel" {
  tab = open_with(small_home())
  check(tab, "Fern", "Remove")
  tab.click("Remove it")
  tab.click("Help and settings")
  restore(tab, "older.json", json.encode(small_home()))
  tab.click("Restore it")
  expect tab.count(css(".pot")) == 3 and not tab.is_visible(css(".pot-sheet"))
}

test "a file that isn't a sound backup changes nothing" {
  good = json.encode(learned_home())
  bad = [
    Text("hello"),
    `{}`,
    good.replace(`"id":2,`, `"id":1,`),
    good.replace("21181", "21100"),
    good.replace(`"next_id":13`, `"next_id":9223372036854775807`),
  ][each(0..5)]
  tab = open_with(small_home())
  tab.click("Help and settings")
  restore(tab, "other.json", bad)
  expect tab.is_visible("That file isn't a backup of this diary, so nothing was changed.")
  expect tab.count(css(".pot")) == 3
}

// A later version of the page might have saved this, with a kind of plant that this one lacks.
fn unreadable_diary() -> Text { json.encode(small_home()).replace(`"cactus"`, `"yucca"`) }

test "the page says so if the saved diary can't be read" {
  tab = open_with(small_home())
  text = tab.stored(:local, "diary") else ""
  tab.store(:local, "diary", text.replace(`"room_id":1`, `"room_id":99`))
  tab.reload()
  expect tab.has_text(role(:alert), "couldn't be read")
}

test "the page keeps saying so when it can't save" {
  tab = open_with(small_home())
  tab.set_storage_full(true)
  check(tab, "Basil", "Dry, watered it")
  wait(1m)
  expect tab.has_text(css("main .alert"), "couldn't save")

  // The entry is still on the page, so a backup would have it.
  expect labels(tab)[1] == "Water in 5 days"
}

test "the backup of a diary that can't be read is that diary, and not the example" {
  tab = open_with(small_home())
  tab.store(:local, "diary", unreadable_diary())
  tab.reload()
  tab.click("Help and settings")
  tab.click("Download a backup")
  expect tab.downloads()[0].text() == unreadable_diary()
  expect tab.count(css(".pot")) == 0

  restore(tab, "older.json", json.encode(small_home()))
  tab.click("Restore it")
  expect tab.count(css(".pot")) == 3 and tab.stored(:local, "diary") == json.encode(small_home())
}

test "no change that was under way is saved over a diary that can't be read" {
  set_time_limit(120s)
  presses = each(
    "Check Fern|Wet, left it|Undo",
    "Check Fern|Remove|Remove it",
    "Check Fern|Delete Dec 26, 2027: Watered|Delete it",
    "Trip|Plan the trip",
  )
    .split('|')
    .list()
  tab = open_with(small_home())
  for at, label in presses {
    if at + 1 < presses.size {
      tab.click(label)
    } else {
      tab.store(:local, "diary", unreadable_diary())
      if tab.is_visible(label) { tab.click(label) }
    }
  }

  expect tab.stored(:local, "diary") == unreadable_diary()
}

test "however an open pot goes, its panel stays shut when it comes back" {
  var without = small_home()
  without.remove_pot(without.pots[0].id)
  tab = open_with(small_home())
  open_pot(tab, "Fern")
  tab.store(
    :local,
    "diary",
    each(json.encode(without), json.encode(diary.Diary()), unreadable_diary()),
  )
  expect not tab.is_visible(css(".pot-sheet"))
  tab.store(:local, "diary", json.encode(small_home()))
  expect tab.count(css(".pot")) == 3 and not tab.is_visible(css(".pot-sheet"))
}

test "every screen fits a phone" {
  tab = open_tab("/")
  tab.resize(360, 740)
  for screen in ["Trip", "Drying times", "Shelves"] {
    tab.click(screen)
    expect not tab.overflows_horizontally(css("html"))
  }

  open_pot(tab, "Basil")
  expect not tab.overflows_horizontally(css(".pot-sheet"))
}

test "random use never panics" {
  set_time_limit(120s)
  open_with(learned_home()).run_random_steps(80)
}
