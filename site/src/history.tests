import json
import test_tabs { css, role }
import ./rules/pot { Event }
import ./scenes { add, dates, learned_home, open_pot, open_with, small_home }

with test_tabs

const grannys_entries: List<Text> = ["Dry, watered", "Damp, not watered", "Watered"]

test "a repotting starts the estimate afresh, and the old entries stay" {
  tab = open_with(learned_home())
  open_pot(tab, "Granny")
  tab.click("Repot")
  tab.type("Pot size", "Large")
  tab.click("Record it")

  // These are 60% to 140% of the guide's 5.4 and 10.8 days.
  expect tab.texts(css(".season strong")) == ["3–8 days", "6–15 days"]
    and tab.count(css(".clue")) == 0
  expect tab.texts(css(".what"))
    == ["Watered", "Repotted into a large plastic pot"] + grannys_entries
  expect tab.texts(css(".history .date"))
    == ["Jan 1, 2028", "Jan 1, 2028", "Dec 30, 2027", "Dec 29, 2027", "Dec 23, 2027"]
  expect tab.count(css(".badge"), showing: "old soil") == 3

  tab.click("Undo")
  expect tab.texts(css(".season strong")) == ["2–5 days", "6–8 days"]
  expect tab.texts(css(".what")) == grannys_entries
}

test "a repotting without water keeps the last watering, and asks for a first check" {
  tab = open_with(learned_home())
  open_pot(tab, "Granny")
  tab.click("Repot")
  tab.click("I watered it afterward")
  tab.click("Record it")
  expect dates(tab) == ["Thu, Dec 30 2 days ago", "Sat, Jan 1 today", "Not known"]

  // Its old soil has nothing more to lend.
  tab.click("Close")
  open_pot(tab, "Fern")
  expect tab.texts(css(".season strong")) == ["2–6 days", "5–11 days"]
}

test "a repotting and its watering go on the chosen day, or are both refused" {
  tab = open_with(learned_home())
  open_pot(tab, "Granny")
  tab.click("Repot")
  tab.type("Repotted on", "2027-12-29")
  tab.click("Record it")
  expect tab.has_text(role(:alert), "goes up to Dec 30, 2027")
  expect tab.stored(:local, "diary") == json.encode(learned_home())

  // It had learned 7 days, and is back to the guide's 8.
  tab.type("Repotted on", "2027-12-31")
  tab.click("Record it")
  expect dates(tab) == ["Fri, Dec 31 yesterday", "Wed, Jan 5 in 4 days", "Sat, Jan 8 in 7 days"]
}

test "deleting a mistaken watering brings back the one before it" {
  tab = open_with(learned_home())
  open_pot(tab, "Granny")
  tab.click("Delete Dec 30, 2027: Dry, watered")
  tab.click("Cancel")
  expect tab.texts(css(".what")) == grannys_entries
  tab.click("Delete Dec 30, 2027: Dry, watered")
  tab.click("Delete it")
  expect tab.texts(css(".what")) == grannys_entries[1..]
    and dates(tab)[0] == "Thu, Dec 23 9 days ago"
}

test "a deletion spares an entry that has the same id in a diary that another tab has restored" {
  tab = open_with(learned_home())
  open_pot(tab, "Granny")
  tab.click("Delete Dec 23, 2027: Watered")
  var restored = small_home()
  add(edit restored, "Granny", :boston_fern, [(-1, :watered)])
  tab.store(:local, "diary", json.encode(restored))
  tab.click("Delete it")
  expect tab.texts(css(".history .date")) == ["Dec 31, 2027"]
}

test "a long diary is in pages, and the last page can be emptied" {
  var home = learned_home()
  add(edit home, "Ivy", :ivy, List.filled_by(11, i => (i - 11, Event.watered)))
  tab = open_with(home)
  open_pot(tab, "Ivy")
  expect tab.count(css(".what")) == 10
  tab.click(css(".history nav button", text: "2"))
  expect tab.texts(css(".history .date")) == ["Dec 21, 2027"]
  tab.click("Delete Dec 21, 2027: Watered")
  tab.click("Delete it")
  expect tab.count(css(".what")) == 10
}
