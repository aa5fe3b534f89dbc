// Records a repotting.
import time
import ../art/plant { Plant }
import ../recording
import ../rules/guide { Planting }
import ../rules/pot { Event, Pot }
import ../today
import ./form_parts { ContainerFields, FormDialog }

pub view RepotForm(pot: Pot, on.close) {
  var container = pot.planting.container
  var date: time.Date? = time.Date.from_day_number(today.day)
  var was_watered = true
  var problem: Text? = none

  fn save() {
    var events: List<Event> = [:repotted(pot.planting.container, @container)]
    if @was_watered { events.push(:watered) }
    recording.record(pot.id, :on(@date), events) catch refusal {
      @problem = refusal.message
      return
    }

    on.close()
  }

  <FormDialog
    title="Repot {pot.name}"
    accept="Record it"
    problem={@problem}
    on.submit={save()}
    on.close={on.close()}
  >
    <div class="with-preview">
      <p>
        "New soil dries at its own pace, so the estimate starts afresh. The old entries stay in the diary."
      </p>
      <Plant planting={Planting { kind: pot.planting.kind, container: @container }} seed={pot.id}/>
    </div>
    <ContainerFields container={edit @container}/>
    <label>"Repotted on" <input type="date" value={edit @date}/></label>
    <label><input type="checkbox" checked={edit @was_watered}/>"I watered it afterward"</label>
  </FormDialog>
}
