// A note to hand to the sitter.
import icons { Icon }
import widgets/toasts
import ../rules/diary { Trip }
import ../rules/note { Visit }
import ../rules/shared_names { SharedName, shared_names }
import ../rules/trip { NamedCare }
import ../store
import ../words
import ./pot_link { PotLink }

const opening = "Please feel the soil of these pots, and water each one unless it's still wet."

pub view SitterNote(plan: [NamedCare], dates: Trip, on.open: Int) {
  live visits = note.visits_for(plan, dates)
  live shared = shared_names(@visits, store.forecasts)
  live closing: Text = if note.others_need_nothing(plan) {
    "The others need nothing. Thank you!"
  } else {
    "Thank you!"
  }

  for named in plan.filter(it => it.care.needs_dates_checked) key named.pot.id {
    <p class="alert warning unplanned" role="alert">
      "{named.label} has no plan, because of an entry in the future. Check its dates"
      if dates.plan is :fixed(_) { ", and plan the trip again." } else { "." }
    </p>
  }
  for name in @shared { <NameWarning name={name} on.open={on.open(value)}/> }
  if not @visits.is_empty() {
    <section class="panel note">
      <h2>"Note for the sitter"</h2>
      <p>{opening}</p>
      <ul>
        for visit in @visits {
          <li><strong>"{words.short_date(visit.day)}: "</strong>{visit.pots.join(", ")}</li>
        }
      </ul>
      <p>{@closing}</p>
      <button on.click={copy_note(@visits, @closing)}>
        <Icon name={icons.clipboard}/>"Copy the note"
      </button>
    </section>
  }
}

view NameWarning(name: SharedName, on.open: Int) {
  <div class="alert warning shared-name" role="alert">
    <p>
      "{name.pots.size} pots are called {name.label}. Rename them so that the sitter can tell them apart."
    </p>
    <div class="row">
      for pot in name.pots key pot.id { <PotLink pot={pot} on.click={on.open(pot.id)}/> }
    </div>
  </div>
}

action copy_note(visits: List<Visit>, closing: Text) {
  skip if running

  lines = visits.map(visit => "{words.short_date(visit.day)}: {visit.pots.join(", ")}")
  if await Clipboard.write("{opening}\n\n{lines.join("\n")}\n\n{closing}") {
    toasts.show("Copied. Paste it into a message.", kind: :success)
  } else {
    toasts.show("This browser wouldn't copy it. Select the note and copy that.", kind: :error)
  }
}
