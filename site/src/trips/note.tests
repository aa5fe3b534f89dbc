// The sitter's note, and the warnings about its names.
import json
import test_tabs { BrowserTab, css, wait }
import unicode
import ../rules/diary { Diary, Trip }
import ../rules/guide { Kind }
import ../rules/weekdays { every_day }
import ../scenes {
  add, dates, four_pots, group, home_with, new_year, note, open_with, plan, plan_with, small_home,
  waits,
}

with test_tabs

// The note's last line, which has to be the same when it's copied.
fn closing(tab: BrowserTab) -> Text {
  shown = tab.texts(css(".note p"))[1]
  tab.click("Copy the note")
  expect (tab.copied() else "").ends_with("\n\n{shown}")
  shown
}

// The first was watered today, and the second is due on January 6.
fn two_ferns() -> Diary {
  var home = home_with("Boston fern", :boston_fern, [(0, :watered)])
  add(edit home, "Boston fern", :boston_fern, [(-3, :watered)])
  home
}

fn warnings(tab: BrowserTab) -> List<Text> { tab.texts(css(".shared-name p")) }

fn warning(pots: Int, name: Str) -> Text {
  "{pots} pots are called {name}. Rename them so that the sitter can tell them apart."
}

// Its visits

test "the sitter's note has each visit, and can be copied" {
  tab = open_with(small_home())
  wait(24h)
  plan(tab, "2028-01-02", "2028-01-13")
  visits: List<Text> = [
    "Fri, Jan 7: Basil (Hall)",
    "Mon, Jan 10: Fern (Hall)",
    "Wed, Jan 12: Basil (Hall)",
  ]
  expect note(tab) == visits
  tab.click("Copy the note")
  expect (tab.copied() else "").lines()[2..5] == visits.map(line => line[..])
}

test "pots that share a day share a line of the note, each with its own room" {
  var home = small_home()
  add(edit home, "Pesto", :basil, [(-7, :watered)])
  home.move_pot(home.pots[3].id, home.add_room("Kitchen", :ordinary))
  tab = open_with(home)
  wait(24h)
  plan(tab, "2028-01-02", "2028-01-08")
  expect note(tab) == ["Fri, Jan 7: Basil (Hall), Pesto (Kitchen)"]
}

test "a note that's written ahead allows for a watering that's due before leaving" {
  tab = open_with(small_home())
  plan(tab, "2028-01-06", "2028-01-13")

  // The fern is due on the 3rd. So it will be too wet to water on the 6th, and dry on the 11th.
  expect note(tab) == ["Tue, Jan 11: Fern (Hall), Basil (Hall)"]
}

// Its last line

test "the note doesn't say that the others need nothing while a pot gets no visit" {
  var home = home_with("Basil", :basil, [(0, :watered)])
  add(edit home, "Fern", :boston_fern, [(-2, :watered)])
  tab = open_with(home)
  plan_with(tab, [:monday], returns: "2028-01-10")
  expect tab.texts(css(".sat small"))[0] == "No visit" and group(tab, "Need a sitter")[0] == "Basil"
  expect note(tab) == ["Mon, Jan 3: Fern (Hall)"] and closing(tab) == "Thank you!"

  plan_with(tab, every_day, returns: "2028-01-10")
  expect closing(tab) == "The others need nothing. Thank you!"
}

test "the note says that the others need nothing once every pot has a plan, even if one has to wait" {
  var home = four_pots()
  _ = home.record(home.pots[3].id, new_year + 366, :watered)
  tab = open_with(home)
  plan_with(tab, [:monday])
  expect group(tab, "Check its dates") == ["Spike"] and closing(tab) == "Thank you!"

  tab.click(css("section[aria-label='Check its dates'] button"))
  tab.click("Delete Jan 1, 2029: Watered")
  tab.click("Delete it")
  tab.click("Close")
  expect waits(tab) == ["Dry for up to 4 days"]
  expect closing(tab) == "The others need nothing. Thank you!"
}

// Pots with one name

test "the Trip screen warns of a name in the note that fits two pots" {
  tab = open_with(two_ferns())
  plan(tab, "2028-01-01", "2028-01-08")
  expect note(tab) == ["Thu, Jan 6: Boston fern (Hall)"]
  expect warnings(tab) == [warning(2, "Boston fern (Hall)")]
  expect tab.bounding_box(css(".shared-name")).y < tab.bounding_box(css(".note")).y
  tab.click("Copy the note")
  expect (tab.copied() else "").lines().size == 5

  for at, last_watered in ["Sat, Jan 1 today", "Wed, Dec 29 3 days ago"] {
    tab.click(css(".shared-name .pot-link:nth-child({at + 1})"))
    expect dates(tab)[0] == last_watered
    tab.click("Close")
  }

  plan(tab, "2028-01-01", "2028-01-04")
  expect tab.is_visible("No pots need a sitter") and warnings(tab) == []
}

test "the warning about a shared name stays until the sitter could tell the names apart" {
  set_time_limit(120s)
  var home = two_ferns()
  home.move_pot(home.pots[0].id, home.add_room("Hall", :ordinary), before: home.pots[1].id)
  tab = open_with(home)
  plan(tab, "2028-01-01", "2028-01-08")
  for name in ["boston FERN", "Boston  fern", "Big fern"] {
    expect warnings(tab) == [warning(2, "Boston fern (Hall)")]
    tab.click(css(".shared-name .pot-link:first-child"))
    tab.click("Edit or move")
    tab.type("Name", name)
    tab.click("Save")
    tab.click("Close")
  }

  expect warnings(tab) == [] and note(tab) == ["Thu, Jan 6: Boston fern (Hall)"]
}

test "each name in the note has a warning just if it fits several pots" {
  set_time_limit(4m)
  tab = open_with(Diary())
  tab.click("Trip")

  // The basil needs a sitter twice, the fern once and in between, and the cactus never.
  kinds = [Kind.cactus, :boston_fern, :basil]
  choices = [("Élan", "Hall"), ("éLAN", "HALL"), ("Élan", "Porch"), ("Elan", "Hall")]
  for world in 0..choices.size.pow(3) {
    var home = Diary(), names = List<Text>()
    for at, kind in kinds {
      (name, room) = choices[world / choices.size.pow(at) % choices.size]
      room_id = home.add_room(room, :ordinary)
      add(edit home, name, kind, [(0, :watered)])
      home.move_pot(home.pots[at].id, room_id)
      names.push("{name} ({room})")
    }

    home.set_trip(Trip { leaves: new_year, returns: new_year + 12 }, new_year)
    tab.store(:local, "diary", json.encode(home))
    var expected = List<Text>(), seen = Set<Text>()
    for name in [names[2], names[1]] {
      fits = names.count(other => unicode.lower(other) == unicode.lower(name))
      if seen.add(unicode.lower(name)) and fits > 1 { expected.push(warning(fits, name)) }
    }

    expect warnings(tab) == expected
  }
}
