import ./fixtures { add, home_with, january, plain, roomy }
import ./pot { Event }

test "today's list has the pots that may be dry, with the most urgent first" {
  var home = Diary()
  _ = add(edit home, :cactus, [(0, :watered)])
  _ = add(edit home, :orchid, [])
  _ = add(edit home, :boston_fern, [(4, :watered)])
  _ = add(edit home, :mint, [(4, :watered)])
  _ = add(edit home, :basil, [(0, :watered)])
  _ = add(edit home, :ivy, [(10, :checked(:dry, false))])

  (all, today) = (forecasts(home), january + 10)
  expect todays_list(all, today).map(it => "{it.pot.planting.kind.name} {it.need(today).name}") == [
    "ivy found_dry",
    "basil likely_dry",
    "mint likely_dry",
    "boston_fern maybe_dry",
    "orchid first_check",
  ]
  expect all.map(it => it.moisture(today)) == [75, none, 25, 0, 0, 0]
}

test "an owner who only does what the page asks ends up watering on the right day" {
  truth = each(1, 2, 3, 5, 8, 12, 16, 24)
  var (home, id) = home_with(:boston_fern, [(-21, :watered)])

  // She's away for all but the depth of each winter, so the season never changes the truth.
  for year in 0..3 {
    start = january - 21 + year * 365
    _ = home.record(id, start, :watered)
    for today in start..start + 60 {
      if forecasts(home)[0].need(today) == :nothing { continue }
      days = today - (home.pots[0].last_watered() else 0)
      feel: pot.Feel = if days >= truth { :dry } else if days * 2 >= truth { :damp } else { :wet }
      _ = home.record(id, today, :checked(feel, feel == :dry))
    }
  }

  learned = forecasts(home)[0].estimate.in_season(:winter)
  expect learned.least <= truth <= learned.most
  expect (learned.likely - truth).abs() <= truth / 8
}

test "a fern that's repotted and watered in learns and lends from its new soil alone" {
  old_days = each(2, 20)
  var home = Diary()
  _ = add(edit home, :boston_fern, [
    (-old_days, :watered),
    (0, :checked(:dry, false)),
    (0, :repotted(roomy, plain)),
    (0, :watered),
    (4, :checked(:dry, true)),
  ])
  _ = add(edit home, :boston_fern, [(4, :watered)])

  // Dry in half of the guide's 8 days takes 60%–140% to 53%–80%. The other fern borrows three parts
  // of that middle to one of the guide, which makes 75%.
  expect forecasts(home).map(it => it.next_watering) == [january + 4 + 5, january + 4 + 6]
}

test "a pot that's found wet with no watering on record has a third of its water left" {
  (home, _) = home_with(:orchid, [(0, :checked(:wet, false))])
  expect forecasts(home)[0].next_watering == january + 4
    and forecasts(home)[0].moisture(january) == 33
}

test "a pot's lenders are named until its third drying" {
  dryings = each(0..=3)
  var home = Diary()
  _ = add(
    edit home,
    :boston_fern,
    List.filled_by(dryings + 1, i => (i * 8, Event.checked(:dry, true))),
  )
  _ = add(edit home, :maidenhair_fern, [(0, :watered), (6, :checked(:dry, true))])
  _ = add(edit home, :other_fern, [(0, :watered), (6, :checked(:damp, false))])
  _ = add(edit home, :mint, [(0, :watered), (6, :checked(:dry, true))])
  all = forecasts(home)
  names = all[0].lenders(:winter, all).map(it => it.name).join(", ")
  expect names == if dryings < 3 { "Maidenhair fern" } else { "" }
}
