// The wording that several views share.
import ./rules/forecast { Forecast }

// A few words for the label under a pot.
pub fn status(forecast: Forecast, today: Int) -> Text {
  match forecast.need(today) {
    :found_dry => "Needs water"
    :likely_dry => "Likely dry"
    :maybe_dry => "Could be dry"
    :first_check => "First check"
    :nothing => "Water {relative(forecast.next_watering else today, today)}"
  }
}

pub fn relative(day: Int, today: Int) -> Text {
  match day - today {
    0 => "today"
    1 => "tomorrow"
    -1 => "yesterday"
    else => if day > today { "in {day - today} days" } else { "{today - day} days ago" }
  }
}
