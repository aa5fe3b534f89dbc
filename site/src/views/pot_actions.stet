// The less common things to do with a pot.
import icons { Icon }
import widgets/dialog
import ../recording
import ../rules/pot { Pot }
import ../store
import ./plant_form { PlantForm }
import ./repot_form { RepotForm }

pub view PotActions(pot: Pot) {
  var is_repotting = false
  var is_editing = false

  <div class="row">
    <button class="small" on.click={@is_repotting = true}>
      <Icon name={icons.shovel}/>"Repot"
    </button>
    <button class="small" on.click={@is_editing = true}>
      <Icon name={icons.pencil}/>"Edit or move"
    </button>
    <button class="ghost small end" on.click={remove(pot.id, pot.name)}>
      <Icon name={icons.trash}/>"Remove"
    </button>
  </div>
  if @is_repotting { <RepotForm pot={pot} on.close={@is_repotting = false}/> }
  if @is_editing {
    <PlantForm first_room_id={pot.room_id} existing={copy pot} on.close={@is_editing = false}/>
  }
}

action remove(id: Int, name: Text) {
  skip if running

  detail = "All of its entries go with it. This can't be undone."
  if await dialog.confirm(
    "Remove {name}?",
    detail: detail,
    accept: "Remove it",
    is_destructive: true,
  ) {
    recording.offer_undo.stop()

    // Another tab may have replaced the diary meanwhile, and given this id to another plant.
    store.change(home => if home.pots.any(it => it.id == id and it.name == name) {
      home.remove_pot(id)
    })
  }
}
