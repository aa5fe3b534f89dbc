// Writes entries, and offers to undo each one.
import time
import widgets/toasts
import ./rules/diary
import ./rules/entering { Added, Clash }
import ./rules/marks
import ./rules/pot { Event }
import ./rules/seasons { Day }
import ./rules/welcome { Watering, Welcome, Written }
import ./store
import ./today
import ./words

pub data Problem { message: Text }

// An entry is for today, or for whatever a date field holds.
pub type When = today | on(time.Date?)

fn day_for(when: When, now: Day) -> Day {
  :on(date) = when else return now
  chosen = date else fail Problem { message: "Choose a date." }
  if chosen.day_number() > now { fail Problem { message: "That date hasn't come yet." } }
  Day.of(chosen.day_number()) else fail Problem { message: "That date is too long ago." }
}

pub fn record(pot_id: Int, when: When, events: [Event]) {
  now = today.read()
  day = day_for(when, now)
  shown = store.forecast_of(pot_id)
  away_since = if shown is some(it) { marks.away_since(it, store.home, now) } else { none }
  added = store.change_on(
    now,
    home => entering.record(edit home, pot_id, day, events, away_since, now),
  ) catch error {
    fail Problem {
      message: match error {
        diary.Gone(_) => "This plant has been removed."
        pot.OutOfOrder(order) => why_too_early(order.latest, now)
        Clash(clash) => "{why_it_clashes(clash)} {way_around_a_clash(events[0])}"
      },
    }
  }

  forecast = store.forecast_of(pot_id) else return
  var notice = "{forecast.pot.name}: {words.happening(events[0]).lower_ascii()}."
  if forecast.next_watering is some(due) {
    notice.add(" Next watering {words.relative(max(due, now), now)}.")
  }

  offer_undo(notice, :entries(pot_id, added))
}

fn why_too_early(latest: Day, now: Day) -> Text {
  advice = if latest > now {
    "Delete the entries that are in the future, or correct the clock."
  } else {
    "Choose that day or a later one, or delete the newer entries."
  }

  "Its diary already goes up to {words.date_with_year(latest)}. {advice}"
}

fn why_it_clashes(clash: Clash) -> Text {
  match clash {
    :wet_soil_hastens(name) =>
      "That would bring the next watering of {name} forward, which finding the soil wet never does."
    :marked_check_moves_a_range =>
      "That would change a drying time, which an untimed check after a trip never does."
  }
}

fn way_around_a_clash(refused: Event) -> Str {
  if refused.is_watering() {
    "Record it as “Watered without feeling it” instead."
  } else {
    "If it was watered while you were away, record that first."
  }
}

// Ends a “Welcome back” list, unless this returns false. Skipping it is an answer with no ticks.
pub fn answer(list: Welcome, ticked: [Watering]) -> Bool {
  now = today.read()
  written = store.change_on(now, home => welcome.answer(edit home, list, ticked, now)) catch _ {
    toasts.show("That list has just changed, so nothing was recorded.", kind: :error)
    return false
  }

  offer_undo("{written.size.with_noun("watering", "waterings")} recorded.", :answer(list, written))
  true
}

pub type Recorded = entries(pot_id: Int, Added) | answer(Welcome, List<Written>)

pub action offer_undo(notice: Text, recorded: Recorded) {
  restart if running

  if await toasts.show_with_button(notice, "Undo") {
    store.change(home => match recorded {
      :entries(pot_id, added) => entering.undo(edit home, pot_id, added)
      :answer(list, written) => welcome.take_back(edit home, list, written)
    })
  }
}
