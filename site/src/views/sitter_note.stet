// A note to hand to the sitter.
import icons { Icon }
import widgets/toasts
import ../rules/diary { Trip }
import ../rules/trip { Care, Visit }
import ../words

const opening = "Please feel the soil of these pots, and water each one unless it's still wet."
const closing = "The others need nothing. Thank you!"

pub view SitterNote(plan: [Care], dates: Trip) {
  live visits = trip.visits_for(plan, dates)

  if not @visits.is_empty() {
    <section class="panel note">
      <h2>"Note for the sitter"</h2>
      <p>{opening}</p>
      <ul>
        for visit in @visits {
          <li><strong>"{words.short_date(visit.day)}: "</strong>{visit.pots.join(", ")}</li>
        }
      </ul>
      <p>{closing}</p>
      <button on.click={copy_note(@visits)}><Icon name={icons.clipboard}/>"Copy the note"</button>
    </section>
  }
}

action copy_note(visits: List<Visit>) {
  skip if running

  lines = visits.map(visit => "{words.short_date(visit.day)}: {visit.pots.join(", ")}")
  if await Clipboard.write("{opening}\n\n{lines.join("\n")}\n\n{closing}") {
    toasts.show("Copied. Paste it into a message.", kind: :success)
  } else {
    toasts.show("This browser wouldn't copy it. Select the note and copy that.", kind: :error)
  }
}
