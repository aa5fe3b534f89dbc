// Six buttons, which say in one tap how the soil felt and whether it was watered.
import icons { Icon }
import time
import ../recording { When }
import ../rules/pot { Event, Feel }
import ../today

table hint(feel: Feel) -> Str {
  :wet  => "Sticks to your finger"
  :damp => "Cool, and just moist"
  :dry  => "Loose and crumbly"
}

pub view CheckPad(pot_id: Int, on.done) {
  var is_backdating = false
  var date: time.Date? = time.Date.from_day_number(today.day - 1)
  var problem: Text? = none

  fn record(happened: Event) {
    when: When = if @is_backdating { :on(@date) } else { :today }
    recording.record(pot_id, when, [happened]) catch refusal {
      @problem = refusal.message
      return
    }

    on.done()
  }

  <section class="stack">
    <h3>
      if @is_backdating { "How did the soil feel?" } else { "How does the soil feel today?" }
    </h3>
    if @is_backdating {
      <label>"Date" <input type="date" autofocus value={edit @date}/></label>
    }
    <div class="pad">
      for feel in Feel.all {
        <div class="feel" data-feel={feel}>
          <strong><FeelIcon feel={feel}/>{feel.label}</strong>
          <small>{hint(feel)}</small>
          <button
            class.usual={feel != :dry}
            aria-label="{feel.label}, left it"
            on.click={record(:checked(feel, false))}
          >
            "Left it"
          </button>
          <button
            class.usual={feel == :dry}
            aria-label="{feel.label}, watered it"
            on.click={record(:checked(feel, true))}
          >
            "Watered it"
          </button>
        </div>
      }
    </div>
    if @problem is some(message) { <p class="alert danger" role="alert">{message}</p> }
    <div class="row extras">
      <button class="link" on.click={record(:watered)}>"Watered without feeling it"</button>
      <button class="link" on.click={(@is_backdating, @problem) = (not @is_backdating, none)}>
        if @is_backdating { "It was today" } else { "It was another day" }
      </button>
    </div>
  </section>
}

view FeelIcon(feel: Feel) {
  match feel {
    :wet => <Icon name={icons.droplets}/>
    :damp => <Icon name={icons.droplet}/>
    :dry => <Icon name={icons.droplet_off}/>
  }
}
