// The diary that's saved in the browser, and the forecasts that follow from it.
import storage
import ./rules/diary { Diary }
import ./rules/example
import ./rules/forecast
import ./today

// This is a var so that the example isn't made again at midnight.
var first_visit = example.diary_until(today.day)

live slot = storage.slot("diary", @first_visit)

pub live home = @slot.value
pub live forecasts = forecast.forecasts(@home)
pub live is_unreadable = @slot.is_unreadable
pub live has_save_failed = @slot.has_failed

pub fn change<R: Owned, E>(make_change: pure fn(edit Diary) -> R fails E) -> R fails E {
  @slot.change(make_change)
}
