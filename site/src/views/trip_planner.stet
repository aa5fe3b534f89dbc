// The dates of a trip, and the plan for it.
import icons { Icon }
import time
import widgets/dialog
import widgets/toasts
import ../recording { Problem }
import ../rules/away
import ../rules/diary { Trip, max_trip_days }
import ../rules/seasons { Day }
import ../rules/trip
import ../rules/weekdays { Weekday, every_day }
import ../store
import ../today
import ./sitter_note { SitterNote }
import ./trip_plan { TripPlan }

pub view TripPlanner(on.open: Int, on.back) {
  live upcoming: Trip? = if store.home.trip is some(saved) and saved.returns > today.day {
    saved
  } else {
    none
  }

  live plan = if @upcoming is some(dates) {
    trip.with_names(away.plan_on(today.day, dates, store.forecasts), store.forecasts)
  } else {
    []
  }

  fn come_back() {
    now = today.read()
    store.change_on(now, home => away.come_back(edit home, now))
    on.back()
  }

  <div class="with-sidebar">
    <div class="stack">
      if @upcoming is some(dates) and dates.is_under_way(today.day) {
        <button on.click={come_back()}><Icon name={icons.house}/>"I'm back"</button>
      }
      <TripForm
        key={@upcoming.map(it => (it.leaves, it.returns, it.sitter_days))}
        saved={@upcoming}
      />
      if @upcoming is some(dates) {
        <SitterNote plan={@plan} dates={dates} on.open={on.open(value)}/>
      }
    </div>
    if @upcoming is some(dates) and not @plan.is_empty() {
      <TripPlan plan={@plan} dates={dates} on.open={on.open(value)}/>
    } else {
      <p class="panel muted">
        if store.forecasts.is_empty() {
          "There are no plants to look after yet."
        } else if @upcoming is not none {
          "Your plants were all added after you left. Plan the trip again to include them."
        } else {
          "Give your dates, to see which pots will last and which need a sitter."
        }
      </p>
    }
  </div>
}

view TripForm(saved: Trip?) {
  var leaves: time.Date? = time.Date.from_day_number(saved?.leaves else today.day + 1)
  var returns: time.Date? = time.Date.from_day_number(saved?.returns else today.day + 8)
  var sitter_days: List<Weekday> = saved?.sitter_days else every_day
  var problem: Text? = none

  fn tick(day: Weekday, is_ticked: Bool) {
    @sitter_days = every_day.filter(it => if it == day { is_ticked } else { @sitter_days.has(it) })
  }

  fn submit() {
    @problem = none

    // The form is checked against the date on the screen, and save_trip then reads the clock.
    dates = trip_between(@leaves, @returns, today.day) catch refusal {
      @problem = refusal.message
      return
    }

    ask_and_save(Trip { ..dates, sitter_days: @sitter_days })
  }

  <form class="panel" on.submit={submit()} on.input={@problem = none}>
    <h2>"Going away?"</h2>
    <div class="field-pair">
      <label>"Leaving" <input type="date" value={edit @leaves}/></label>
      <label>"Back" <input type="date" value={edit @returns}/></label>
    </div>
    <fieldset>
      <legend>"Days that the sitter can come"</legend>
      <div class="week">
        for day in every_day {
          <label>
            <input
              type="checkbox"
              aria-label={day.label}
              checked={@sitter_days.has(day)}
              on.change={tick(day, checked)}
            />
            {day.short_label}
          </label>
        }
      </div>
    </fieldset>
    if @problem is some(message) { <p class="alert danger" role="alert">{message}</p> }
    <div class="row">
      <button id="plan-trip" class="primary">"Plan the trip"</button>
      if saved is not none {
        <button type="button" class="ghost" on.click={ask_and_save(none)}>"Forget it"</button>
      }
    </div>
  </form>
}

// Saves the trip, or forgets it if there are no dates. This asks first if that would drop a trip
// that's under way.
action ask_and_save(dates: Trip?) {
  skip if running

  save_trip(dates, agreed: none) catch under_way {
    is_agreed = await dialog.confirm(
      "Drop the trip that you're on?",
      detail: "This trip's waterings will be lost. If you're home, “I'm back” keeps them.",
      accept: "Drop it",
      is_destructive: true,
    )

    if not is_agreed { return }

    // Another tab may have begun some other trip meanwhile, and the yes wasn't for that one.
    save_trip(dates, agreed: under_way.leaves) catch _ {
      toasts.show("The trip has just changed, so nothing was dropped.", kind: :error)
    }
  }

  if dates is not none { Window.focus("plan-trip") }
}

fn save_trip(dates: Trip?, agreed: Day?) {
  now = today.read()
  store.change_on(now, home => away.plan_or_forget(edit home, dates, agreed, now))
}

fn trip_between(first: time.Date?, last: time.Date?, now: Day) -> Trip {
  (leaves, returns) = (day_of(first), day_of(last))
  if returns <= leaves {
    fail Problem { message: "Choose a day back that's after the day you leave." }
  }

  if returns <= now { fail Problem { message: "That trip is already over." } }
  if returns - leaves > max_trip_days {
    fail Problem { message: "A trip can be up to {max_trip_days} days long." }
  }

  Trip { leaves, returns }
}

fn day_of(date: time.Date?) -> Day {
  chosen = date else fail Problem { message: "Choose both dates." }
  Day.of(chosen.day_number()) else fail Problem { message: "Check the year." }
}
