// The waterings of a trip that's over, to be recorded with one press.
import ../recording
import ../rules/trip
import ../rules/welcome { Obstacle, Offer, Watering, Welcome }
import ../store
import ../words

table reason(obstacle: Obstacle) -> Str {
  :watered     => "It already has a watering on that day."
  :repotted    => "It was repotted on that day."
  :later_entry => "It has a later entry."
}

fn reasons_for(offer: Offer) -> List<Text> {
  var reasons = List<Text>()
  if offer.is_unmade { reasons.push("It was checked and left on that day.") }
  if offer.obstacle is some(obstacle) { reasons.push(reason(obstacle)) }
  reasons
}

// The ticks that have been changed, each with its list's position and how it started. They're kept
// here so that a look at another screen can't put them back.
var changed = Set<(Size, Watering, Bool)>()

pub view WelcomeBack(list: Welcome) {
  live days =
    welcome.offers_for(trip.with_names(list.trip.plan.cares(), store.forecasts), list.trip)

  fn is_ticked(offer: Offer) -> Bool {
    offer.obstacle is none and offer.is_unmade == @changed.has(line_of(offer))
  }

  fn line_of(offer: Offer) -> (Size, Watering, Bool) { (list.at, offer.watering, offer.is_unmade) }

  fn tick(offer: Offer, is_wanted: Bool) {
    line = line_of(offer)
    if is_wanted == offer.is_unmade {
      _ = @changed.add(line)
    } else {
      _ = @changed.swap_remove(line)
    }
  }

  fn record() {
    ticked = @days.flat_map(it => it.offers).filter(it => is_ticked(it))
    answer(ticked.map(it => it.watering))
  }

  fn answer(ticked: [Watering]) {
    if recording.answer(list, ticked) { @changed.retain(it => it.0 != list.at) }
  }

  <section class="panel welcome" aria-label="Welcome back">
    <hgroup>
      <h2>"Welcome back"</h2>
      <p>
        "These waterings were planned for {words.short_date(list.trip.leaves)} to {words.short_date(list.trip.returns)}. Untick any that didn't happen, and record the rest before you check those pots."
      </p>
    </hgroup>
    for one in @days {
      date = words.short_date(one.day)
      <fieldset>
        <legend>
          {date} if one.day == list.trip.leaves { ", as you left" }
        </legend>
        for offer in one.offers {
          reasons = reasons_for(offer)
          <label>
            <input
              type="checkbox"
              aria-label="{date}: {offer.label}"
              aria-description={if reasons.is_empty() { none } else { some(reasons.join(" ")) }}
              checked={is_ticked(offer)}
              disabled={offer.obstacle is not none}
              on.change={tick(offer, checked)}
            />
            <span>
              {offer.label}
              for why in reasons { <small class="reason">{why}</small> }
            </span>
          </label>
        }
      </fieldset>
    }
    <div class="row">
      <button class="primary" on.click={record()}>"Record these"</button>
      <button class="ghost" on.click={answer([])}>"Skip"</button>
    </div>
  </section>
}
