// Adds a plant, or corrects the details of one.
import unicode
import ../art/plant { Plant }
import ../rules/diary
import ../rules/guide { Container, Planting }
import ../rules/pot { Details, Pot }
import ../store
import ./form_parts { ContainerFields, FormDialog }
import ./kind_picker { KindPicker, kind_named }

// `on.saved` is given the pot's id.
pub view PlantForm(first_room_id: Int, existing: Pot? = none, on.saved: Int, on.close) {
  var opened_with = existing
  var kind_text: Text = existing?.planting.kind.label else ""
  var name: Text = existing?.name else ""
  var container = existing?.planting.container else Container { size: :medium, material: :plastic }
  var room_id = first_room_id
  var problem: Text? = none
  live kind = kind_named(@kind_text)

  fn save() {
    chosen = @kind else {
      @problem = "Choose a kind from the list. If yours isn't there, pick the nearest “Other”."
      return
    }

    typed = unicode.trim(@name)
    details = Details {
      name: if typed.is_empty() { chosen.label } else { typed },
      planting: Planting { kind: chosen, container: @container },
      room_id: @room_id,
    }

    id = save_pot(@opened_with, details) catch error {
      @problem = match error {
        diary.Gone(_) => "That room has been removed. Choose another."
        diary.Changed(_) =>
          "This plant has changed since you opened the form. Cancel, and edit it again."
      }

      return
    }

    on.saved(id)
    on.close()
  }

  <FormDialog
    title={if existing is none { "Add a plant" } else { "Edit this plant" }}
    accept="Save"
    problem={@problem}
    on.submit={save()}
    on.close={on.close()}
  >
    <div class="with-preview">
      <div class="stack">
        <KindPicker text={edit @kind_text}/>
        <label>
          "Name"
          <input maxlength="40" placeholder={@kind?.label else "Optional"} value={edit @name}/>
        </label>
      </div>
      <Plant
        planting={Planting { kind: @kind else :other_herb, container: @container }}
        seed={existing?.id else 0}
      />
    </div>
    <ContainerFields container={edit @container}/>
    <label>
      "Room"
      <select value={edit @room_id}>
        for room in store.home.rooms { <option value={room.id}>{room.name}</option> }
      </select>
    </label>
    if existing is not none {
      <p class="muted">"This keeps what's been learned. If the plant has new soil, use Repot."</p>
    }
  </FormDialog>
}

fn save_pot(existing: Pot?, details: Details) -> Int {
  store.change(home => {
    seen = existing else return home.add_pot(details.name, details.room_id, details.planting)
    home.describe_pot(seen.id, seen.details(), details)
    seen.id
  })
}
