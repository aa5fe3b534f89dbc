// The diary that's saved in the browser, and the forecasts that follow from it.
import json
import storage
import ./rules/away
import ./rules/diary { Diary }
import ./rules/example
import ./rules/forecast { Forecast }
import ./rules/seasons { Day }
import ./rules/welcome
import ./today

// This is a var so that the example isn't made again at midnight.
var first_visit = example.diary_until(today.day)

const storage_key = "diary"

live slot = storage.slot(storage_key, @first_visit)

pub live home = away.settled(@slot.value, today.day)
pub live forecasts = forecast.forecasts(@home)
pub live welcomes = welcome.waiting(@home, today.day)
pub live is_unreadable = @slot.is_unreadable
pub live has_save_failed = @slot.has_failed

pub fn forecast_of(pot_id: Int) -> Forecast? { @forecasts.first_where(it => it.pot.id == pot_id) }

// Makes a change that doesn't itself need the date.
pub fn change<R: Owned, E>(make_change: pure fn(edit Diary) -> R fails E) -> R fails E {
  change_on(today.read(), make_change)
}

// Makes a change that goes by the date, which its caller has just had from today.read.
pub fn change_on<R: Owned, E>(now: Day, make_change: pure fn(edit Diary) -> R fails E) -> R
    fails E {
  // A diary that can't be read may be the only copy, so the change goes to one that isn't kept.
  if @is_unreadable {
    var unkept = copy @home
    return make_change(edit unkept)
  }

  // Once its owner has left, a trip's plan is fixed before anything can change it.
  @slot.change(diary => {
    away.settle(edit diary, now)
    make_change(edit diary)
  })
}

pub fn replace(next: Diary) { @slot.set(next) }

// A diary that can't be read is given just as it was saved, so that it can be mended.
pub fn backup_text() -> Text {
  if @is_unreadable and Storage.get(:local, storage_key) is some(saved) { return saved }
  json.encode(@home)
}
