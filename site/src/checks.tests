import json
import test_tabs { css, open_tab, role, wait }
import ./scenes { check, dates, labels, new_year, open_pot, open_with, small_home, watered }

with test_tabs

test "each pot's label and gauge show how far it has dried" {
  tab = open_with(small_home())
  expect labels(tab) == ["Could be dry", "Likely dry", "Water in 30 days"]
  expect tab.count(css(".pot .wilting")) == 1 and tab.count(css("[aria-label=Basil] .wilting")) == 1
  expect (tab.attribute(css("[aria-label=Spike] .gauge span"), "style") else "").contains("75%")
}

test "wet soil puts the watering off, and leaves the last watering alone" {
  tab = open_with(small_home())
  open_pot(tab, "Fern")
  expect dates(tab) == ["Sun, Dec 26 6 days ago", "Sat, Jan 1 today", "Mon, Jan 3 in 2 days"]

  // Wet after 6 days suggests at least 9. That lifts the low end from 4.8 days to 7.2, and with the
  // high end at 11.2, the middle is 9.2.
  tab.click("Wet, left it")
  expect tab.is_visible("Fern: wet, not watered. Next watering in 3 days.")
  tab.reload()
  open_pot(tab, "Fern")
  expect dates(tab) == ["Sun, Dec 26 6 days ago", "Tue, Jan 4 in 3 days", "Tue, Jan 4 in 3 days"]
}

test "each button writes the entry that it shows" {
  tab = open_with(small_home())
  for feel in ["wet", "damp", "dry"] {
    for answer in ["Left it", "Watered it"] {
      open_pot(tab, "Spike")
      tab.click(css(".feel[data-feel={feel}] button", text: answer))
    }
  }

  open_pot(tab, "Spike")
  expect tab.texts(css(".what")).reversed() == [
    "Watered", "Wet, not watered", "Wet, watered", "Damp, not watered", "Damp, watered",
    "Dry, not watered", "Dry, watered",
  ]
}

test "a pot that's left dry needs water until it gets some" {
  tab = open_with(small_home())
  check(tab, "Basil", "Dry, left it")
  expect labels(tab)[1] == "Needs water"
  check(tab, "Basil", watered)
  open_pot(tab, "Basil")
  expect dates(tab) == ["Sat, Jan 1 today", "Tue, Jan 4 in 3 days", "Thu, Jan 6 in 5 days"]
}

test "undo takes back its own entry, and not another tab's" {
  tab = open_with(small_home())
  other = open_tab("/")
  check(tab, "Fern", "Dry, watered it")
  check(other, "Basil", "Dry, watered it")
  tab.click("Undo")
  for one in [tab, other] {
    expect labels(one) == ["Could be dry", "Water in 5 days", "Water in 30 days"]
  }
}

test "undo keeps what another tab has since recorded about the same pot" {
  tab = open_with(small_home())
  other = open_tab("/")
  check(tab, "Fern", "Dry, watered it")
  check(other, "Fern", "Damp, left it")
  tab.click("Undo")
  open_pot(other, "Fern")
  expect other.texts(css(".what")) == ["Damp, not watered", "Watered"]
}

test "undo spares an entry that has the same id in a diary that another tab has restored" {
  tab = open_with(small_home())
  check(tab, "Fern", "Wet, left it")
  var restored = small_home()
  _ = restored.record(restored.pots[0].id, new_year - 1, :watered)
  tab.store(:local, "diary", json.encode(restored))
  tab.click("Undo")
  open_pot(tab, "Fern")
  expect tab.texts(css(".history .date")) == ["Dec 31, 2027", "Dec 26, 2027"]
}

test "an entry can be dated on another day, up to today" {
  tab = open_with(small_home())
  check(tab, "Basil", "It was another day")
  for (date, problem) in [
    ("", "Choose a date."),
    ("2028-01-02", "hasn't come yet"),
    ("1960-01-01", "too long ago"),
  ] {
    tab.type("Date", date)
    tab.click(watered)
    expect tab.has_text(role(:alert), problem)
  }

  tab.type("Date", "2027-12-30")
  tab.click(watered)
  expect labels(tab)[1] == "Water in 3 days"
}

test "a pot that's left open overnight is checked on the new day" {
  tab = open_with(small_home())
  open_pot(tab, "Spike")
  wait(24h)
  expect dates(tab)[0] == "Wed, Dec 22 11 days ago"
  tab.click("Damp, watered it")
  open_pot(tab, "Spike")
  expect dates(tab)[0] == "Sun, Jan 2 today"
}

test "a pot that's dragged to a humid room takes a quarter longer" {
  tab = open_with(small_home())
  tab.drag(css(".pot[aria-label=Spike]"), css("[aria-label='Pots in Bathroom']"))
  expect tab.texts(css("[aria-label=Bathroom] .tag small")) == ["Water in 40 days"]
}

test "an entry is dated by the reader's own calendar" {
  tab = open_with(small_home(), zone: "Pacific/Honolulu")
  check(tab, "Spike", "Dry, watered it")
  open_pot(tab, "Spike")
  expect dates(tab)[0] == "Fri, Dec 31 today"
}
