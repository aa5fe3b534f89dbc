import json
import test_tabs { css, open_tab, role }
import ./rules/guide { Container, Planting }
import ./rules/pot { Details }
import ./scenes { dates, labels, learned_home, open_pot, open_with, small_home }

with test_tabs

test "a new plant is named for its kind, and opens for its first check" {
  tab = open_with(small_home())
  tab.click("Add a plant to Bathroom")
  tab.type("Kind of plant", "orch")
  tab.click(role(:option, "Orchid"))
  tab.type("Made of", "Terracotta")
  tab.click("Save")
  expect tab.is_visible("Orchid · medium terracotta pot · Bathroom")
  expect dates(tab) == ["Not known", "Sat, Jan 1 today", "Not known"]

  // The guide's 12 days are cut by the clay as much as they're stretched by the damp air.
  tab.click("Dry, watered it")
  expect tab.texts(css("[aria-label=Bathroom] .tag small")) == ["Water in 12 days"]
}

test "an unknown kind is offered the general ones, and a canceled form is forgotten" {
  tab = open_with(small_home())
  tab.click("Add a plant to Hall")
  tab.type("Kind of plant", "Triffid")
  expect tab.count(css("[role=option]"), showing: "Other") == 6
  tab.type("Name", "Audrey")
  tab.click("Save")
  expect tab.has_text(role(:alert), "Choose a kind")
  tab.click("Cancel")
  tab.click("Add a plant to Hall")
  expect tab.value("Name") == "" and tab.count(css(".pot")) == 3
}

test "editing a plant keeps its entries" {
  tab = open_with(small_home())
  open_pot(tab, "Spike")
  tab.click("Edit or move")
  tab.type("Name", " Prickles ")
  tab.type("Room", "Bathroom")
  tab.click("Save")
  expect tab.texts(css(".pot-sheet h2")) == ["Prickles"]
  expect dates(tab)
    == ["Wed, Dec 22 10 days ago", "Fri, Jan 21 in 20 days", "Thu, Feb 10 in 40 days"]
}

test "saving a plant's or a room's form untouched changes nothing" {
  var home = learned_home()
  planting = Planting { kind: :orchid, container: Container { size: :small, material: :glazed } }
  details = Details { name: "Granny", room_id: home.rooms[1].id, planting }
  home.describe_pot(home.pots[3].id, home.pots[3].details(), details)
  tab = open_with(home)
  tab.click("Edit Bathroom")
  tab.click("Save")
  open_pot(tab, "Granny")
  tab.click("Edit or move")
  tab.click("Save")
  expect not tab.is_visible("Save") and tab.stored(:local, "diary") == json.encode(home)
}

test "renaming a plant doesn't take back a repotting from another tab" {
  tab = open_with(small_home())
  other = open_tab("/")
  for one in [other, tab] { open_pot(one, "Fern") }
  tab.click("Edit or move")
  tab.type("Name", "Fred")
  other.click("Repot")
  other.type("Pot size", "Large")
  other.click("Record it")
  tab.click("Save")
  expect other.texts(css(".pot-sheet hgroup p")) == ["Boston fern · large plastic pot · Hall"]
  expect tab.has_text(role(:alert), "has changed") and tab.value("Name") == "Fred"
}

test "renaming a room doesn't take back a change of climate from another tab" {
  tab = open_with(small_home())
  other = open_tab("/")
  for one in [other, tab] { one.click("Edit Hall") }
  tab.type("Name", "Lobby")
  other.type("What it's like", "Well heated")
  for one in [other, tab] { one.click("Save") }
  expect other.texts(css(".climate")) == ["Well heated", "Humid"]
  expect tab.has_text(role(:alert), "has changed") and tab.value("Name") == "Lobby"
}

test "an edit spares a plant that has the same id in a diary that another tab has restored" {
  tab = open_with(small_home())
  open_pot(tab, "Fern")
  tab.click("Edit or move")
  tab.store(:local, "diary", json.encode(small_home()).replace(`"Fern"`, `"Heirloom"`))
  tab.click("Save")
  expect tab.texts(css(".tag strong")) == ["Heirloom", "Basil", "Spike"]
}

test "a plant is only removed after a yes, and then closes in every tab" {
  tab = open_with(small_home())
  other = open_tab("/")
  for one in [other, tab] { open_pot(one, "Fern") }
  tab.click("Remove")
  tab.click("Cancel")
  expect tab.count(css(".pot")) == 3 and other.is_visible(css(".pot-sheet"))
  tab.click("Remove")
  tab.click("Remove it")
  expect labels(other) == ["Likely dry", "Water in 30 days"]
    and not other.is_visible(css(".pot-sheet"))
}

test "a removal spares a plant that has the same id in a diary that another tab has restored" {
  tab = open_with(small_home())
  open_pot(tab, "Fern")
  tab.click("Remove")
  tab.store(:local, "diary", json.encode(small_home()).replace(`"Fern"`, `"Heirloom"`))
  tab.click("Remove it")
  expect tab.texts(css(".tag strong")) == ["Heirloom", "Basil", "Spike"]
}

test "a room needs a name, and can be removed only while it's empty" {
  tab = open_with(small_home())
  tab.click("Add a room")
  tab.click("Save")
  expect tab.is_visible("Give the room a name.")
  tab.type("Name", "Attic")
  tab.click("Save")
  tab.click("Edit Bathroom")
  tab.click("Remove this room")
  expect tab.texts(css(".room h2")) == ["Hall", "Attic"]
  tab.click("Edit Hall")
  expect not tab.is_visible("Remove this room")
}

test "a change of climate does what the form says" {
  tab = open_with(small_home())
  tab.click("Edit Hall")
  tab.type("What it's like", "Well heated")
  expect tab.has_text(css("form"), "the usual time to dry in summer, and 30% less time in winter")
  tab.click("Save")
  expect labels(tab)[2] == "Water in 18 days"
}
