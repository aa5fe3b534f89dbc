// Today's date where the reader is, kept right for a page that's left open overnight.
import locale
import ./rules/seasons { Day }

// Midnight falls on a quarter of an hour in every time zone.
const quarter_hour_ms = 15m.ms()

// This is the date that the screen goes by. A change to the diary goes by `read`.
pub var day = read_clock()

fn read_clock() -> Day {
  date = locale.local_date(Clock.now()) else panic("the device has no date")
  Day.of(date.day_number()) else panic("the device's date is before 1970")
}

fn refresh() { @day = read_clock() }

// A timer can run late on a device that has slept, so each change to the diary reads the clock
// afresh, and just once. That reading counts for all of the change, and the screen catches up.
pub fn read() -> Day {
  refresh()
  @day
}

task follow_the_clock {
  loop {
    await sleep(Duration.from_ms(quarter_hour_ms - Clock.now().ms() % quarter_hour_ms))
    refresh()
  }
}

task catch_up_on_return {
  loop {
    await Window.wait_for(["visibilitychange", "focus"])
    refresh()
  }
}
