// The wording that several views share.
import locale
import time
import ./rules/estimate { Days }
import ./rules/seasons { Season }
import ./rules/forecast { Forecast }
import ./rules/guide { Container }
import ./rules/pot { Event }

// A few words for the label under a pot.
pub fn status(forecast: Forecast, today: Int) -> Text {
  match forecast.need(today) {
    :found_dry => "Needs water"
    :likely_dry => "Likely dry"
    :maybe_dry => "Could be dry"
    :first_check => "First check"
    :check_dates => "Check its dates"
    :nothing => "Water {relative(forecast.next_watering else today, today)}"
  }
}

pub fn relative(day: Int, today: Int) -> Text {
  match day - today {
    0 => "today"
    1 => "tomorrow"
    -1 => "yesterday"
    else => if day > today { "in {day - today} days" } else { "{today - day} days ago" }
  }
}

// A date such as "Mon, Mar 4".
pub fn short_date(day: Int) -> Text {
  date = time.Date.from_day_number(day)
  "{locale.date(date, :short_weekday)}, {locale.date(date, :month_and_day)}"
}

pub fn date_with_year(day: Int) -> Text { locale.date(time.Date.from_day_number(day)) }

pub fn container(holder: Container) -> Text { "{holder.size.name} {holder.material.name} pot" }

pub fn happening(event: Event) -> Text {
  match event {
    :checked(feel, true) => "{feel.label}, watered"
    :checked(feel, false) => "{feel.label}, not watered"
    :watered => "Watered"
    :repotted(_, to) => "Repotted into a {container(to)}"
  }
}

pub fn span(days: Days) -> Text {
  if days.least == days.most {
    days.most.with_noun("day", "days")
  } else {
    "{days.least}–{days.most} days"
  }
}

// Where a season's estimate comes from.
pub fn sources(forecast: Forecast, season: Season, all: [Forecast]) -> Text {
  checks = forecast.study.findings(season).limits.size
  own = if checks == 0 {
    "No timed checks yet."
  } else {
    "From {checks.with_noun("timed check", "timed checks")}."
  }

  lenders = forecast.lenders(season, all).map(pot => if pot.id == forecast.pot.id {
    "its own {season.opposite().name}"
  } else {
    pot.name
  })

  if lenders.size > 3 {
    return "{own} Borrowing from {lenders[..2].join(", ")} and {lenders.size - 2} more."
  }

  if not lenders.is_empty() { return "{own} Borrowing from {locale.list(lenders)}." }
  if checks == 0 { "{own} This is a rule of thumb." } else { own }
}
