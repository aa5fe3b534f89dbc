import test_tabs { BrowserTab, css, role, wait }
import ./scenes { open_with, small_home }

with test_tabs

fn plan(tab: BrowserTab, leaves: Str, returns: Str) {
  tab.click("Trip")
  tab.type("Leaving", leaves)
  tab.type("Back", returns)
  tab.click("Plan the trip")
}

fn group(tab: BrowserTab, title: Str) -> List<Text> {
  tab.texts(css("section[aria-label^='{title}'] strong"))
}

test "a week away needs a sitter only for the basil" {
  tab = open_with(small_home())
  plan(tab, "2028-01-02", "2028-01-09")
  tab.reload()
  tab.click("Trip")
  expect tab.is_visible("1 pot needs a sitter") and group(tab, "Need a sitter") == ["Basil"]
  expect group(tab, "Will last") == ["Fern"] and group(tab, "Fine") == ["Spike"]
  expect tab.texts(css(".sat small")) == ["Water it as you leave. Sitter: Fri, Jan 7"]

  // That's five days into seven.
  expect (tab.attribute(css(".drop:not(.own)"), "style") else "").contains("71%")
}

test "the sitter's note has each visit, and can be copied" {
  tab = open_with(small_home())
  plan(tab, "2028-01-02", "2028-01-13")
  visits: List<Text> = [
    "Fri, Jan 7: Basil (Hall)",
    "Mon, Jan 10: Fern (Hall)",
    "Wed, Jan 12: Basil (Hall)",
  ]
  expect tab.texts(css(".note li")) == visits
  tab.click("Copy the note")
  expect (tab.copied() else "").lines()[2..5] == visits.map(line => line[..])
}

test "dates that make no trip are explained" {
  tab = open_with(small_home())
  for (leaves, returns, problem) in [
    ("", "2028-01-09", "both dates"),
    ("2028-01-09", "2028-01-09", "after the day you leave"),
    ("2027-12-20", "2028-01-01", "already over"),
    ("2028-01-02", "2028-05-02", "up to 120 days"),
    ("1928-01-02", "2028-01-09", "Check the year"),
  ] {
    plan(tab, leaves, returns)
    expect tab.has_text(role(:alert), problem) and tab.count(css(".plan")) == 0
  }
}

test "a trip goes when it's forgotten, or when it's over" {
  tab = open_with(small_home())
  plan(tab, "2028-01-01", "2028-01-02")
  tab.click("Forget it")
  expect tab.count(css(".plan")) == 0
  plan(tab, "2028-01-01", "2028-01-02")
  expect tab.is_visible("No pots need a sitter")
  wait(24h)
  expect tab.count(css(".plan")) == 0
}
