// Each pot's needs during a trip, along a line from leaving to coming back.
import ../rules/care { Care }
import ../rules/diary { Trip }
import ../rules/trip { NamedCare }
import ../words
import ./pot_link { PotLink }

pub view TripPlan(plan: [NamedCare], dates: Trip, on.open: Int) {
  live unplanned = plan.filter(it => it.care.needs_dates_checked)
  live planned = plan.filter(it => not it.care.needs_dates_checked)
  live sat = @planned.filter(it => it.care.needs_sitter())
  live topped_up = @planned.filter(it => not it.care.needs_sitter() and it.care.water_first)
  live left_alone = @planned.filter(it => not it.care.needs_sitter() and not it.care.water_first)

  <div class="panel plan">
    <section class="stack" aria-label="Need a sitter">
      <hgroup>
        <h2>
          match @sat.size {
            0 => "No pots need a sitter"
            1 => "1 pot needs a sitter"
            else => "{@sat.size} pots need a sitter"
          }
        </h2>
        <p>
          "From {words.short_date(dates.leaves)} to {words.short_date(dates.returns)}. "
          if dates.plan is :fixed(_) {
            "You've left, so this plan stays as it is. Plan the trip again to take in new entries or plants."
          } else {
            "Until you leave, water each pot when it's due. The plan changes as you check the soil, so look again before you go."
          }
        </p>
      </hgroup>
      for named in @sat key named.pot.id {
        <div class="sat">
          <PotLink pot={named.pot} on.click={on.open(named.pot.id)}/>
          <Timeline care={named.care} dates={dates}/>
        </div>
      }
      if not @sat.is_empty() {
        <p class="muted">
          "When you're back, “Welcome back” will list the planned waterings. Record them before you check the pots."
        </p>
      }
    </section>
    <Group title="Check its dates" plan={@unplanned} on.open={on.open(value)}/>
    <Group
      title="Will last if you water them as you leave"
      plan={@topped_up}
      on.open={on.open(value)}
    />
    <Group title="Fine with their usual care" plan={@left_alone} on.open={on.open(value)}/>
  </div>
}

view Group(title: Str, plan: [NamedCare], on.open: Int) {
  if not plan.is_empty() {
    <section class="stack" aria-label={title}>
      <h3>{title}</h3>
      <div class="group">
        for named in plan key named.pot.id {
          <PotLink pot={named.pot} on.click={on.open(named.pot.id)}/>
        }
      </div>
    </section>
  }
}

view Timeline(care: Care, dates: Trip) {
  first = if care.water_first { "Water it as you leave. " } else { "" }
  visits = if care.visits.is_empty() {
    "No visit"
  } else {
    "Sitter: {care.visits.map(day => words.short_date(day)).join(" · ")}"
  }

  <div>
    <div class="timeline" aria-hidden="true">
      for at, stretch in care.dry key at {
        <span
          class="dry-stretch"
          style.left="{percent_along(stretch.from, dates)}%"
          style.right="{100 - percent_along(stretch.until, dates)}%"
        ></span>
      }
      if care.water_first { <span class="drop own"></span> }
      for at, day in care.visits key at {
        <span class="drop" style.left="{percent_along(day, dates)}%"></span>
      }
    </div>
    <small>"{first}{visits}"</small>
    if care.longest_wait() is some(days) {
      <small class="wait">"Dry for up to {days.with_noun("day", "days")}"</small>
    }
  </div>
}

// The line begins on the day of leaving, though a pot may have been dry since before that.
fn percent_along(day: Int, dates: Trip) -> Int {
  max(0, day - dates.leaves) * 100 / (dates.returns - dates.leaves)
}
