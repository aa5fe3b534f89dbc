// The waterings of a trip that's over, to be recorded with one press.
import ../recording
import ../rules/trip
import ../rules/welcome { Obstacle, Offer, Watering, Welcome }
import ../store
import ../words

table reason(obstacle: Obstacle) -> Str {
  :watered     => "It already has a watering on that day."
  :repotted    => "It was repotted on that day."
  :later_entry => "It has a later entry."
}

// Each has its list's position. They're kept here so that a look at another screen can't tick them.
var unticked = Set<(Size, Watering)>()

pub view WelcomeBack(list: Welcome) {
  live days =
    welcome.offers_for(trip.with_names(list.trip.plan.cares(), store.forecasts), list.trip)

  fn is_ticked(offer: Offer) -> Bool {
    offer.obstacle is none and not @unticked.has((list.at, offer.watering))
  }

  fn tick(watering: Watering, is_wanted: Bool) {
    line = (list.at, watering)
    if is_wanted { _ = @unticked.swap_remove(line) } else { _ = @unticked.add(line) }
  }

  fn record() {
    ticked = @days.flat_map(it => it.offers).filter(it => is_ticked(it))
    answer(ticked.map(it => it.watering))
  }

  fn answer(ticked: [Watering]) {
    if recording.answer(list, ticked) { @unticked.retain(it => it.0 != list.at) }
  }

  <section class="panel welcome" aria-label="Welcome back">
    <hgroup>
      <h2>"Welcome back"</h2>
      <p>
        "These waterings were planned for {words.short_date(list.trip.leaves)} to {words.short_date(list.trip.returns)}. Untick any that didn't happen, and record the rest before you check those pots."
      </p>
    </hgroup>
    for one in @days {
      date = words.short_date(one.day)
      <fieldset>
        <legend>
          {date} if one.day == list.trip.leaves { ", as you left" }
        </legend>
        for offer in one.offers {
          <label>
            <input
              type="checkbox"
              aria-label="{date}: {offer.label}"
              aria-description={offer.obstacle.map(it => reason(it))}
              checked={is_ticked(offer)}
              disabled={offer.obstacle is not none}
              on.change={tick(offer.watering, checked)}
            />
            <span>
              {offer.label}
              if offer.obstacle is some(obstacle) {
                <small class="reason">{reason(obstacle)}</small>
              }
            </span>
          </label>
        }
      </fieldset>
    }
    <div class="row">
      <button class="primary" on.click={record()}>"Record these"</button>
      <button class="ghost" on.click={answer([])}>"Skip"</button>
    </div>
  </section>
}
