import json
import test_tabs { BrowserTab, css, role, wait }
import unicode
import ./rules/diary { Diary, Trip }
import ./rules/guide { Kind }
import ./scenes {
  add, check, dates, group, home_with, new_year, note, open_with, plan, reopen_after, small_home,
}

with test_tabs

test "a week away needs a sitter only for the basil" {
  tab = open_with(small_home())
  wait(24h)
  plan(tab, "2028-01-02", "2028-01-09")
  tab.reload()
  tab.click("Trip")
  expect tab.is_visible("1 pot needs a sitter") and group(tab, "Need a sitter") == ["Basil"]
  expect group(tab, "Will last") == ["Fern"] and group(tab, "Fine") == ["Spike"]
  expect tab.texts(css(".sat small")) == ["Water it as you leave. Sitter: Fri, Jan 7"]

  // That's five days into seven.
  expect (tab.attribute(css(".drop:not(.own)"), "style") else "").contains("71%")
}

test "the sitter's note has each visit, and can be copied" {
  tab = open_with(small_home())
  wait(24h)
  plan(tab, "2028-01-02", "2028-01-13")
  visits: List<Text> = [
    "Fri, Jan 7: Basil (Hall)",
    "Mon, Jan 10: Fern (Hall)",
    "Wed, Jan 12: Basil (Hall)",
  ]
  expect note(tab) == visits
  tab.click("Copy the note")
  expect (tab.copied() else "").lines()[2..5] == visits.map(line => line[..])
}

test "pots that share a day share a line of the note, each with its own room" {
  var home = small_home()
  add(edit home, "Pesto", :basil, [(-7, :watered)])
  home.move_pot(home.pots[3].id, home.add_room("Kitchen", :ordinary))
  tab = open_with(home)
  wait(24h)
  plan(tab, "2028-01-02", "2028-01-08")
  expect note(tab) == ["Fri, Jan 7: Basil (Hall), Pesto (Kitchen)"]
}

test "a pot that's found wet on leaving is left to the sitter, and the plan then stays" {
  tab = open_with(small_home())
  check(tab, "Fern", "Wet, left it")
  plan(tab, "2028-01-01", "2028-01-06")
  expect group(tab, "Need a sitter") == ["Fern"] and group(tab, "Will last") == ["Basil"]
  expect tab.texts(css(".sat small")) == ["Sitter: Tue, Jan 4"]

  // She has gone without recording a watering of the basil, which is taken to have had it.
  wait(48h)
  expect note(tab) == ["Tue, Jan 4: Fern (Hall)"]
  expect group(tab, "Will last") == ["Basil"]
}

test "a pot that's found damp after its watering isn't watered again on leaving" {
  var tab = open_with(home_with("Fern", :boston_fern, [(-8, :watered)]))
  check(tab, "Fern", "Dry, watered it")
  check(tab, "Fern", "Damp, left it")
  plan(tab, "2028-01-01", "2028-01-15")
  expect tab.texts(css(".sat small")) == ["Sitter: Sat, Jan 8"]
  tab = reopen_after(tab, 14)
  expect tab.texts(css(".welcome legend")) == ["Sat, Jan 8"]
}

test "a note that's written ahead allows for a watering that's due before leaving" {
  tab = open_with(small_home())
  plan(tab, "2028-01-06", "2028-01-13")

  // The fern is due on the 3rd. So it will be too wet to water on the 6th, and dry on the 11th.
  expect note(tab) == ["Tue, Jan 11: Fern (Hall), Basil (Hall)"]
}

test "dates that make no trip are explained" {
  tab = open_with(small_home())
  for (leaves, returns, problem) in [
    ("", "2028-01-09", "both dates"),
    ("2028-01-09", "2028-01-09", "after the day you leave"),
    ("2027-12-20", "2028-01-01", "already over"),
    ("2028-01-02", "2028-05-02", "up to 120 days"),
    ("1928-01-02", "2028-01-09", "Check the year"),
  ] {
    plan(tab, leaves, returns)
    expect tab.has_text(role(:alert), problem) and tab.count(css(".plan")) == 0
  }
}

test "a trip goes when it's forgotten, or when it's over" {
  tab = open_with(small_home())
  plan(tab, "2028-01-01", "2028-01-02")
  tab.click("Forget it")
  expect tab.count(css(".plan")) == 0
  plan(tab, "2028-01-01", "2028-01-02")
  expect tab.is_visible("No pots need a sitter")
  wait(24h)
  expect tab.count(css(".plan")) == 0
}

// The first was watered today, and the second is due on January 6.
fn two_ferns() -> Diary {
  var home = home_with("Boston fern", :boston_fern, [(0, :watered)])
  add(edit home, "Boston fern", :boston_fern, [(-3, :watered)])
  home
}

fn warnings(tab: BrowserTab) -> List<Text> { tab.texts(css(".shared-name p")) }

fn warning(pots: Int, name: Str) -> Text {
  "{pots} pots are called {name}. Rename them so that the sitter can tell them apart."
}

test "the Trip screen warns of a name in the note that fits two pots" {
  tab = open_with(two_ferns())
  plan(tab, "2028-01-01", "2028-01-08")
  expect note(tab) == ["Thu, Jan 6: Boston fern (Hall)"]
  expect warnings(tab) == [warning(2, "Boston fern (Hall)")]
  expect tab.bounding_box(css(".shared-name")).y < tab.bounding_box(css(".note")).y
  tab.click("Copy the note")
  expect (tab.copied() else "").lines().size == 5

  for at, last_watered in ["Sat, Jan 1 today", "Wed, Dec 29 3 days ago"] {
    tab.click(css(".shared-name .pot-link:nth-child({at + 1})"))
    expect dates(tab)[0] == last_watered
    tab.click("Close")
  }

  plan(tab, "2028-01-01", "2028-01-04")
  expect tab.is_visible("No pots need a sitter") and warnings(tab) == []
}

test "the warning about a shared name stays until the sitter could tell the names apart" {
  set_time_limit(120s)
  var home = two_ferns()
  home.move_pot(home.pots[0].id, home.add_room("Hall", :ordinary), before: home.pots[1].id)
  tab = open_with(home)
  plan(tab, "2028-01-01", "2028-01-08")
  for name in ["boston FERN", "Boston  fern", "Big fern"] {
    expect warnings(tab) == [warning(2, "Boston fern (Hall)")]
    tab.click(css(".shared-name .pot-link:first-child"))
    tab.click("Edit or move")
    tab.type("Name", name)
    tab.click("Save")
    tab.click("Close")
  }

  expect warnings(tab) == [] and note(tab) == ["Thu, Jan 6: Boston fern (Hall)"]
}

test "each name in the note has a warning just if it fits several pots" {
  set_time_limit(4m)
  tab = open_with(Diary())
  tab.click("Trip")

  // The basil needs a sitter twice, the fern once and in between, and the cactus never.
  kinds = [Kind.cactus, :boston_fern, :basil]
  choices = [("Élan", "Hall"), ("éLAN", "HALL"), ("Élan", "Porch"), ("Elan", "Hall")]
  for world in 0..choices.size.pow(3) {
    var home = Diary(), names = List<Text>()
    for at, kind in kinds {
      (name, room) = choices[world / choices.size.pow(at) % choices.size]
      room_id = home.add_room(room, :ordinary)
      add(edit home, name, kind, [(0, :watered)])
      home.move_pot(home.pots[at].id, room_id)
      names.push("{name} ({room})")
    }

    home.set_trip(Trip { leaves: new_year, returns: new_year + 12 }, new_year)
    tab.store(:local, "diary", json.encode(home))
    var expected = List<Text>(), seen = Set<Text>()
    for name in [names[2], names[1]] {
      fits = names.count(other => unicode.lower(other) == unicode.lower(name))
      if seen.add(unicode.lower(name)) and fits > 1 { expected.push(warning(fits, name)) }
    }

    expect warnings(tab) == expected
  }
}
