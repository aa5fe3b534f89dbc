// Everything about one pot, with the soil check at the top.
import icons { Icon }
import widgets/dialog
import ../art/plant { Plant }
import ../rules/forecast { Forecast }
import ../rules/marks
import ../store
import ../today
import ../words
import ./check_pad { CheckPad }
import ./history { History }
import ./learning { Learning }
import ./pot_actions { PotActions }

pub view PotSheet(forecast: Forecast, on.close) {
  live pot = forecast.pot

  <dialog.Sheet side={:right} class="pot-sheet" aria-label={@pot.name} on.close={on.close()}>
    <div class="contents">
      <header>
        <div class="portrait"><Plant planting={@pot.planting} seed={@pot.id}/></div>
        <hgroup>
          <h2>{@pot.name}</h2>
          <p>
            "{@pot.planting.kind.label} · {words.container(@pot.planting.container)} · {forecast.room.name}"
          </p>
        </hgroup>
        <button class="ghost icon" aria-label="Close" on.click={on.close()}>
          <Icon name={icons.x}/>
        </button>
      </header>
      if @pot.has_entry_after(today.day) and @pot.entries.last() is some(latest) {
        <p class="alert warning">
          "Its latest entry is dated {words.date_with_year(latest.day)}. Delete the entries that are in the future, or correct the clock."
        </p>
      }
      if marks.has_reminder(forecast, store.home, today.day) {
        <p class="alert warning">
          "If it was watered as you left or while you were away, record the last of those waterings before you check it. Use "
          if not store.welcomes.is_empty() { "the “Welcome back” list, or " }
          "“It was another day”."
        </p>
      }
      <CheckPad pot_id={@pot.id} on.done={on.close()}/>
      <dl class="dates">
        <Fact label="Last watered" day={@pot.last_watered().map(day => Int(day))}/>
        <Fact label="Next check" day={max(forecast.next_check else today.day, today.day)}/>
        <Fact label="Water due" day={forecast.next_watering}/>
      </dl>
      <Learning forecast={forecast}/>
      <PotActions pot={@pot}/>
      <History pot={@pot}/>
    </div>
  </dialog.Sheet>
}

view Fact(label: Str, day: Int?) {
  <div>
    <dt>{label}</dt>
    <dd>
      if day is some(known) {
        "{words.short_date(known)} " <small>{words.relative(known, today.day)}</small>
      } else {
        "Not known"
      }
    </dd>
  </div>
}
