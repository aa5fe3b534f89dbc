// Today's pots to check, and the ones that come next.
import icons { Icon }
import ../art/plant { Plant }
import ../art/window { Outlook }
import ../rules/forecast { Forecast, coming_up, todays_list }
import ../rules/seasons { Quarter }
import ../store
import ../today
import ../words

table season_note(quarter: Quarter) -> Str {
  :spring => "It's spring, so soil dries quicker each week."
  :summer => "It's summer, when soil dries quickest."
  :autumn => "It's autumn, so soil dries slower each week."
  :winter => "It's winter, when soil dries slowest."
}

pub view TodaysList(on.open: Int) {
  live due = todays_list(store.forecasts, today.day)
  live later = coming_up(store.forecasts, today.day)
  live quarter = seasons.quarter_of(today.day, store.home.hemisphere)

  <section class="todays-list panel" aria-label="Today">
    <header>
      <Outlook quarter={@quarter}/>
      <hgroup><h2>{words.short_date(today.day)}</h2><p>{season_note(@quarter)}</p></hgroup>
    </header>
    if store.forecasts.is_empty() {
      <p class="all-done"><Icon name={icons.sprout}/>"Add a plant to a shelf to begin."</p>
    } else if @due.is_empty() {
      <p class="all-done"><Icon name={icons.circle_check}/>"No pots to check today."</p>
    } else {
      <h3 class="count">"{@due.size.with_noun("pot", "pots")} to check today"</h3>
      <ul class="due" tabindex="-1">
        for one in @due key one.pot.id {
          <li><DuePot due={one} on.click={on.open(one.pot.id)}/></li>
        }
      </ul>
    }
    if not @later.is_empty() {
      <div class="later">
        <h3>"Checks in the week ahead"</h3>
        <ul>
          for (day, names) in @later key day {
            <li><span class="muted">"{words.short_date(day)} "</span>{names.join(", ")}</li>
          }
        </ul>
      </div>
    }
  </section>
}

view DuePot(due: Forecast, on.click) {
  <button class="plain" aria-label="Check {due.pot.name}" on.click={on.click()}>
    <span class="thumbnail"><Plant planting={due.pot.planting} seed={due.pot.id}/></span>
    <span class="about">
      <strong>{due.pot.name}</strong>
      <small>
        if due.pot.last_watered() is some(day) {
          "Watered {words.relative(day, today.day)}"
        } else {
          "No watering yet"
        }
      </small>
    </span>
    <span class="need">{words.status(due, today.day)}</span>
  </button>
}
