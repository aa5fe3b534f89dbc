// Each pot's needs during a trip, along a line from leaving to coming back.
import ../rules/diary { Trip }
import ../rules/trip { Care }
import ../words
import ./pot_link { PotLink }

pub view TripPlan(plan: [Care], dates: Trip, on.open: Int) {
  live sat = plan.filter(care => not care.visits.is_empty())
  live topped_up = plan.filter(care => care.visits.is_empty() and care.water_first)
  live left_alone = plan.filter(care => care.visits.is_empty() and not care.water_first)

  <div class="panel plan">
    <section class="stack" aria-label="Need a sitter">
      <hgroup>
        <h2>
          match @sat.size {
            0 => "No pots need a sitter"
            1 => "1 pot needs a sitter"
            else => "{@sat.size} pots need a sitter"
          }
        </h2>
        <p>
          "From {words.short_date(dates.leaves)} to {words.short_date(dates.returns)}. Until you leave, water each pot when it's due. The plan changes as you check the soil, so look again before you go."
        </p>
      </hgroup>
      for care in @sat key care.pot.id {
        <div class="sat">
          <PotLink pot={care.pot} on.click={on.open(care.pot.id)}/>
          <Timeline care={care} dates={dates}/>
        </div>
      }
      if not @sat.is_empty() {
        <p class="muted">
          "When you're back, record the sitter's last watering of each pot before you check it. Tap the pot, and then “It was another day”."
        </p>
      }
    </section>
    <Group
      title="Will last if you water them as you leave"
      plan={@topped_up}
      on.open={on.open(value)}
    />
    <Group title="Fine with their usual care" plan={@left_alone} on.open={on.open(value)}/>
  </div>
}

view Group(title: Str, plan: [Care], on.open: Int) {
  if not plan.is_empty() {
    <section class="stack" aria-label={title}>
      <h3>{title}</h3>
      <div class="group">
        for care in plan key care.pot.id {
          <PotLink pot={care.pot} on.click={on.open(care.pot.id)}/>
        }
      </div>
    </section>
  }
}

view Timeline(care: Care, dates: Trip) {
  first = if care.water_first { "Water it as you leave. " } else { "" }

  <div>
    <div class="timeline" aria-hidden="true">
      if care.water_first { <span class="drop own"></span> }
      for day in care.visits {
        <span
          class="drop"
          style.left="{(day - dates.leaves) * 100 / (dates.returns - dates.leaves)}%"
        ></span>
      }
    </div>
    <small>"{first}Sitter: {care.visits.map(words.short_date).join(" · ")}"</small>
  </div>
}
