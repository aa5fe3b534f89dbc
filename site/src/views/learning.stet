// What has been learned about one pot.
import icons { Icon }
import ../rules/forecast { Forecast }
import ../rules/seasons { Season }
import ../store
import ../today
import ../words
import ./year_chart { YearChart }

pub view Learning(forecast: Forecast) {
  // The estimate is for the present climate, so checks from another wouldn't line up with it.
  live clues_here =
    forecast.study.evidence.clues.filter(clue => clue.climate == forecast.room.climate)

  <section class="stack">
    <h3>"How long it takes to dry"</h3>
    <div class="field-pair">
      for season in Season.all {
        <div class="season" data-season={season}>
          <span>
            <Icon name={if season == :summer { icons.sun } else { icons.snowflake }}/>{season.label}
          </span>
          <strong>{words.span(forecast.estimate.in_season(season))}</strong>
          <small>{words.sources(forecast, season, store.forecasts)}</small>
        </div>
      }
    </div>
    <YearChart estimate={forecast.estimate} clues={@clues_here} today={today.day}/>
    if @clues_here.size < forecast.study.evidence.clues.size {
      <small>"Checks from a different kind of room still count, but aren't drawn."</small>
    }
  </section>
}
