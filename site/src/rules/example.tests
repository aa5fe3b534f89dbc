import ./fixtures { january }
import ./forecast

test "the example has a few pots to check in every month" {
  today = january + each(0..12) * 30
  all = forecast.forecasts(diary_until(today))
  expect all.size == 13 and 2 <= forecast.todays_list(all, today).size <= 5
  expect all.all(it => it.pot.entries.all(entry => entry.day <= today))
}
