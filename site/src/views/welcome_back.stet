// The waterings of a trip that's over, to be recorded with one press.
import ../recording
import ../rules/trip
import ../rules/welcome { Obstacle, Offer, Watering, Welcome }
import ../store
import ../words

table reason(obstacle: Obstacle) -> Str {
  :watered     => "It already has a watering on that day."
  :repotted    => "It was repotted on that day."
  :later_entry => "It has a later entry."
}

fn reasons_for(offer: Offer) -> List<Text> {
  var reasons = List<Text>()
  if offer.is_unmade { reasons.push("It was checked and left on that day.") }
  if offer.obstacle is some(obstacle) { reasons.push(reason(obstacle)) }
  reasons
}

// A line of the list for the trip at this position. A visit that turns out to be unmade counts as a
// new line, so it starts unticked whatever was chosen before.
data Line { list_at: Size, watering: Watering, is_unmade: Bool }

// Whether the owner wants a line ticked, for each one that she has pressed. This is kept here so
// that a look at another screen can't put them back.
var choices = Map<Line, Bool>()

pub view WelcomeBack(list: Welcome) {
  live days =
    welcome.offers_for(trip.with_names(list.trip.plan.cares(), store.forecasts), list.trip)

  fn line_of(offer: Offer) -> Line {
    Line { list_at: list.at, watering: offer.watering, is_unmade: offer.is_unmade }
  }

  fn is_ticked(offer: Offer) -> Bool {
    starts_ticked = not offer.is_unmade
    offer.obstacle is none and (@choices.get(line_of(offer)) else starts_ticked)
  }

  fn tick(offer: Offer, is_wanted: Bool) { @choices[line_of(offer)] = is_wanted }

  fn record() {
    ticked = @days.flat_map(it => it.offers).filter(it => is_ticked(it))
    answer(ticked.map(it => it.watering))
  }

  fn answer(ticked: [Watering]) {
    if recording.answer(list, ticked) { @choices.retain((line, _) => line.list_at != list.at) }
  }

  <section class="panel welcome" aria-label="Welcome back">
    <hgroup>
      <h2>"Welcome back"</h2>
      <p>
        "These waterings were planned for {words.short_date(list.trip.leaves)} to {words.short_date(list.trip.returns)}. Untick any that didn't happen, and record the rest before you check those pots."
      </p>
    </hgroup>
    for one in @days {
      date = words.short_date(one.day)
      <fieldset>
        <legend>
          {date} if one.day == list.trip.leaves { ", as you left" }
        </legend>
        for offer in one.offers {
          reasons = reasons_for(offer)
          <label>
            <input
              type="checkbox"
              aria-label="{date}: {offer.label}"
              aria-description={if reasons.is_empty() { none } else { some(reasons.join(" ")) }}
              checked={is_ticked(offer)}
              disabled={offer.obstacle is not none}
              on.change={tick(offer, checked)}
            />
            <span>
              {offer.label}
              for why in reasons { <small class="reason">{why}</small> }
            </span>
          </label>
        }
      </fieldset>
    }
    <div class="row">
      <button class="primary" on.click={record()}>"Record these"</button>
      <button class="ghost" on.click={answer([])}>"Skip"</button>
    </div>
  </section>
}
