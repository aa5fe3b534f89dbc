// Adds a room, or changes or removes one.
import unicode
import ../rules/diary { Room }
import ../rules/guide { Climate }
import ../store
import ./form_parts { FormDialog }

pub view RoomForm(existing: Room? = none, on.close) {
  var opened_with = existing
  var name: Text = existing?.name else ""
  var climate = existing?.climate else Climate.ordinary
  var problem: Text? = none

  fn save() {
    (typed, chosen) = (Text(unicode.trim(@name)), @climate)
    if typed.is_empty() {
      @problem = "Give the room a name."
      return
    }

    match copy @opened_with {
      some(seen) => store.change(home => home.change_room(seen, typed, chosen)) catch _ {
        @problem = "This room has changed since you opened the form. Cancel, and edit it again."
        return
      }
      none => _ = store.change(home => home.add_room(typed, chosen))
    }

    on.close()
  }

  <FormDialog
    title={if existing is none { "Add a room" } else { "Edit this room" }}
    accept="Save"
    problem={@problem}
    on.submit={save()}
    on.close={on.close()}
  >
    <label>"Name" <input maxlength="40" value={edit @name}/></label>
    <label>
      "What it's like"
      <select value={edit @climate}>
        for choice in Climate.all { <option value={choice.name}>{choice.label}</option> }
      </select>
    </label>
    <p class="muted">
      "Soil here is taken to need {compared(@climate.summer_percent)} to dry in summer, and {compared(@climate.winter_percent)} in winter."
    </p>
    if existing?.id is some(id) {
      if store.home.pots_in(id) == 0 {
        <button type="button" class="danger" on.click={store.change(home => home.remove_room(id))}>
          "Remove this room"
        </button>
      } else {
        <small>"A room can be removed once its shelf is empty."</small>
      }
    }
  </FormDialog>
}

fn compared(percent: Int) -> Text {
  if percent == 100 { return "the usual time" }
  if percent < 100 { "{100 - percent}% less time" } else { "{percent - 100}% more time" }
}
