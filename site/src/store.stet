// The diary that the page shows.
import ./rules/example
import ./rules/forecast
import ./today

pub var home = example.diary_until(today.day)
pub live forecasts = forecast.forecasts(@home)

pub fn move_pot(id: Int, room_id: Int, before: Int?) { @home.move_pot(id, room_id, before: before) }
