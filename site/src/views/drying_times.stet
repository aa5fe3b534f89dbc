// A table that compares every pot's drying times.
import fields
import extra/data_table
import ../rules/forecast { Forecast }
import ../rules/seasons { Season }
import ../store
import ../today
import ../words
import ./pot_link { PotLink }

// These are the values that the table sorts by.
data Line { id: Int, name: Text, room: Text, now: Int, summer: Int, winter: Int }
pub Line is fields.Fields

const columns = [
  data_table.column("name", "Plant"),
  data_table.column("room", "Room"),
  data_table.column("now", "This week"),
  data_table.column("summer", "Summer"),
  data_table.column("winter", "Winter"),
]

fn line_for(forecast: Forecast, day: Int) -> Line {
  Line {
    id: forecast.pot.id,
    name: forecast.pot.name,
    room: forecast.room.name,
    now: forecast.estimate.on_day(day).likely,
    summer: forecast.estimate.in_season(:summer).likely,
    winter: forecast.estimate.in_season(:winter).likely,
  }
}

pub view DryingTimes(on.open: Int) {
  live lines = store.forecasts.map(it => line_for(it, today.day))
  live table = data_table.table(@lines, line => "{line.id}", columns, default_sort: "now")
  live longest = store.forecasts.map(it => it.estimate.longest()).max() else 1

  <section class="panel">
    <hgroup>
      <h2>"How long each pot takes to dry"</h2>
      <p>
        "Wet or damp soil rules out the shorter times, and dry soil rules out the longer ones. The narrower a bar, the surer the diary is."
      </p>
    </hgroup>
    <data_table.Table table={@table} label="Drying times" empty="There are no plants yet.">
      view cell(line, field) {
        forecast = store.forecasts.first_where(it => it.pot.id == line.id) else return
        match field {
          "name" => <PotLink pot={forecast.pot} on.click={on.open(line.id)}/>
          "room" => "{line.room}"
          "now" => <span class="now">"About {line.now.with_noun("day", "days")}"</span>
          "summer" => <Range forecast={forecast} season={:summer} longest={@longest}/>
          else => <Range forecast={forecast} season={:winter} longest={@longest}/>
        }
      }
    </data_table.Table>
    <data_table.Footer table={@table}/>
  </section>
}

// The track has a slot for each day, and the bar fills those in the range.
view Range(forecast: Forecast, season: Season, longest: Int) {
  days = forecast.estimate.in_season(season)

  <div class="range" data-season={season}>
    <b>{words.span(days)}</b>
    <span class="track">
      <span
        style.margin-left="{(days.least - 1) * 100 / longest}%"
        style.width="{(days.most - days.least + 1) * 100 / longest}%"
      ></span>
    </span>
    <small>{words.sources(forecast, season, store.forecasts)}</small>
  </div>
}
