// What the page tests share. They run in January, when only the winter times count.
import json
import test_tabs { BrowserTab, css, open_blank_tab, open_tab, wait }
import ./rules/diary { Diary }
import ./rules/fixtures { plain }
import ./rules/guide { Kind, Planting }
import ./rules/pot { Event }
import ./rules/weekdays { Weekday }

// This is Saturday, January 1, 2028.
pub const new_year = 21_184

pub const watered = "Watered without feeling it"

// Adds a plant in a medium plastic pot. Its events are dated in days from the new year.
pub fn add(edit home: Diary, name: Str, kind: Kind, events: [(Int, Event)]) {
  id = home.add_pot(name, home.rooms[0].id, Planting { kind, container: plain })
  fixtures.enter(edit home, id, events, start: new_year)
}

pub fn home_with(name: Str, kind: Kind, events: [(Int, Event)]) -> Diary {
  var home = Diary()
  _ = home.add_room("Hall", :ordinary)
  add(edit home, name, kind, events)
  home
}

// Nothing has been learned here yet. So the fern is expected to take 8 days (from 5 to 11), the
// basil 5 (from 3 to 7) and the cactus 40 (from 24 to 56).
pub fn small_home() -> Diary {
  var home = Diary()
  _ = home.add_room("Hall", :ordinary)
  _ = home.add_room("Bathroom", :humid)
  add(edit home, "Fern", :boston_fern, [(-6, :watered)])
  add(edit home, "Basil", :basil, [(-7, :watered)])
  add(edit home, "Spike", :cactus, [(-10, :watered)])
  home
}

pub fn open_with(home: Diary, zone: Str = "UTC") -> BrowserTab {
  tab = open_blank_tab()
  tab.set_time_zone(zone)
  wait(24h * new_year + 9h - (Clock.now() - Moment.epoch()))
  tab.store(:local, "diary", json.encode(home))
  tab.visit("/")
  tab
}

// Days pass much faster in a test while no page is open.
pub fn reopen_after(tab: BrowserTab, days: Int) -> BrowserTab {
  tab.close()
  wait(24h * days)
  open_tab("/")
}

pub fn saved(tab: BrowserTab) -> Diary { json.decode<Diary>(tab.stored(:local, "diary") else "") }

pub fn open_pot(tab: BrowserTab, name: Str) { tab.click(css(".pot[aria-label='{name}']")) }

pub fn check(tab: BrowserTab, name: Str, answer: Str) {
  open_pot(tab, name)
  tab.click(answer)
}

pub fn check_on(tab: BrowserTab, name: Str, date: Str, answer: Str) {
  check(tab, name, "It was another day")
  tab.type("Date", date)
  tab.click(answer)
}

pub fn plan(tab: BrowserTab, leaves: Str, returns: Str) {
  tab.click("Trip")
  tab.type("Leaving", leaves)
  tab.type("Back", returns)
  tab.click("Plan the trip")
}

// Ticks just these days for the sitter, and plans a trip.
pub fn plan_with(
  tab: BrowserTab,
  sitter_days: [Weekday],
  leaves: Str = "2028-01-01",
  returns: Str = "2028-01-15",
) {
  tab.click("Trip")
  for day in Weekday.all {
    if tab.is_checked(day.label) != sitter_days.has(day) { tab.click(day.label) }
  }

  plan(tab, leaves, returns)
}

// The pots under one of the plan's headings.
pub fn group(tab: BrowserTab, title: Str) -> List<Text> {
  tab.texts(css("section[aria-label^='{title}'] strong"))
}

pub fn note(tab: BrowserTab) -> List<Text> { tab.texts(css(".note li")) }

pub fn waits(tab: BrowserTab) -> List<Text> { tab.texts(css(".sat .wait")) }

// The basil takes 5 days, the fern 8, the pothos 14 and the cactus 40.
pub fn four_pots() -> Diary {
  var home = home_with("Basil", :basil, [(0, :watered)])
  add(edit home, "Fern", :boston_fern, [(-2, :watered)])
  add(edit home, "Pothos", :pothos, [(-10, :watered)])
  add(edit home, "Spike", :cactus, [(-10, :watered)])
  home
}

// The note for those, from January 1 to 15, if the sitter comes on Wednesdays and Saturdays.
pub const twice_a_week: List<Text> = [
  "Wed, Jan 5: Basil (Hall), Fern (Hall)",
  "Sat, Jan 8: Basil (Hall)",
  "Wed, Jan 12: Basil (Hall), Fern (Hall)",
]

// She leaves those on January 1, and next opens the page on this day of that month.
pub fn away_until(day: Int) -> BrowserTab {
  tab = open_with(four_pots())
  plan_with(tab, [:wednesday, :saturday])
  reopen_after(tab, day - 1)
}

// She waters a basil on January 1 and leaves, and next opens the page on this day of that month.
// Its visits are on the 6th and the 11th.
pub fn basil_left_until(day: Int, returns: Str = "2028-01-15") -> BrowserTab {
  tab = open_with(home_with("Basil", :basil, [(0, :watered)]))
  plan(tab, "2028-01-01", returns)
  reopen_after(tab, day - 1)
}

// Its visits, as the note and the “Welcome back” list give them.
pub const first_visit = "Thu, Jan 6: Basil (Hall)"
pub const second_visit = "Tue, Jan 11: Basil (Hall)"

pub fn back_up_and_restore(tab: BrowserTab) {
  tab.click("Help and settings")
  tab.click("Download a backup")
  tab.click("Start over")
  tab.click("Empty it")
  restore(tab, "backup.json", tab.downloads()[0].text())
  tab.click("Restore it")
  tab.reload()
}

pub fn restore(tab: BrowserTab, name: Str, text: Str) {
  tab.add_file(name, "application/json", text.bytes)
  tab.type(css("input[type=file]"), name)
}

pub fn labels(tab: BrowserTab) -> List<Text> { tab.texts(css(".tag small")) }

// The last watering, the next check and the next watering, for the pot that's open.
pub fn dates(tab: BrowserTab) -> List<Text> { tab.texts(css(".dates dd")) }

// What a pot's panel has in these elements.
pub fn read_panel(tab: BrowserTab, name: Str, selector: Str) -> List<Text> {
  tab.click("Shelves")
  open_pot(tab, name)
  found = tab.texts(css(".pot-sheet {selector}"))
  tab.click("Close")
  found
}

pub fn has_reminder(tab: BrowserTab, name: Str) -> Bool {
  read_panel(tab, name, ".alert").any(it => it.contains("while you were away"))
}

pub fn winter_range(tab: BrowserTab, name: Str) -> Text {
  read_panel(tab, name, ".season strong")[1]
}

// Every pot's two ranges, as Drying times gives them.
pub fn ranges(tab: BrowserTab) -> List<Text> {
  tab.click("Drying times")
  found = tab.texts(css(".range"))
  tab.click("Shelves")
  found
}

// A pot's last watering, its winter range and its next watering.
pub fn outlook(tab: BrowserTab, name: Str) -> List<Text> {
  open_pot(tab, name)
  days = dates(tab).map(it => it.words().list()[1..3].join(" "))
  range = tab.texts(css(".season strong"))[1]
  tab.click("Close")
  [days[0], range, days[2]]
}

// Whether each of a pot's entries is marked, from the oldest to the newest.
pub fn marks(tab: BrowserTab, name: Str) -> List<Bool> {
  read_panel(tab, name, "tbody tr").reversed().map(it => it.contains("not timed: after a trip"))
}

// This adds an older fern, which has been timed once. Damp after 6 days lifted its low end from
// 60% of the guide's time to 78.3%. Dry after 7 cut its high end from 140% to 105%, and eased the
// low end to 75.5%. So it takes 6 to 8 days in winter, and lends a middle of 90.2%.
pub fn learned_home() -> Diary {
  var home = small_home()
  add(edit home, "Granny", :boston_fern, [
    (-9, :watered), (-3, :checked(:damp, false)), (-2, :checked(:dry, true)),
  ])
  home
}
