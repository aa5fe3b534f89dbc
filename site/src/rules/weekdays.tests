import time
import ./seasons { Day }

test "a day's weekday is the calendar's" (day: Day) {
  expect every_day[time.Date.from_day_number(day).weekday() - 1] == weekday_of(day)
}
