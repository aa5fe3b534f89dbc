// The drawn shelves, one for each room. A pot can be dragged along its shelf or to another.
import icons { Icon }
import extra/sortable
import ../art/plant { Plant }
import ../rules/diary { Room }
import ../rules/forecast { Forecast }
import ../store
import ../today
import ../words
import ./plant_form { PlantForm }
import ./room_form { RoomForm }

pub view Shelves(on.open: Int) {
  var is_adding_room = false
  live rooms = store.home.rooms
  live lists = @rooms.map(room => store.forecasts.filter(it => it.room.id == room.id))
  live board = sortable.board(
    @lists,
    it => it.pot.id,
    it => it.pot.name,
    flow: :across,
    on.move: move_pot(value),
  )

  fn move_pot(move: sortable.Move<Int>) {
    room_id = @rooms[move.to.list].id
    store.change(home => home.move_pot(move.id, room_id, before: move.before))
  }

  for at, room in @rooms {
    <section class="room" data-climate={room.climate} aria-label={room.name}>
      <RoomHeader room={room} on.added={on.open(value)}/>
      <sortable.Column board={@board} index={at} label="Pots in {room.name}" class="shelf">
        view row(forecast) {
          <ShelfPot forecast={forecast} on.click={on.open(forecast.pot.id)}/>
        }
      </sortable.Column>
      if store.home.pots_in(room.id) == 0 { <p class="bare">"Nothing on this shelf yet."</p> }
    </section>
  }
  <button class="ghost add-room" on.click={@is_adding_room = true}>
    <Icon name={icons.plus}/>"Add a room"
  </button>
  if @is_adding_room { <RoomForm on.close={@is_adding_room = false}/> }
}

view RoomHeader(room: Room, on.added: Int) {
  var is_adding = false
  var is_editing = false

  <header>
    <div class="title"><h2>{room.name}</h2><span class="climate">{room.climate.label}</span></div>
    <button
      class="ghost small"
      aria-label="Add a plant to {room.name}"
      on.click={@is_adding = true}
    >
      <Icon name={icons.plus}/>"Add a plant"
    </button>
    <button
      class="ghost small icon"
      aria-label="Edit {room.name}"
      data-tip="Edit this room"
      on.click={@is_editing = true}
    >
      <Icon name={icons.pencil}/>
    </button>
  </header>
  if @is_adding {
    <PlantForm first_room_id={room.id} on.saved={on.added(value)} on.close={@is_adding = false}/>
  }
  if @is_editing {
    <RoomForm existing={room} on.close={@is_editing = false}/>
  }
}

view ShelfPot(forecast: Forecast, on.click) {
  live need = forecast.need(today.day)
  live status = words.status(forecast, today.day)

  <button
    class="plain pot"
    data-need={@need}
    aria-label={forecast.pot.name}
    aria-description={@status}
    on.click={on.click()}
  >
    <span class="drawing">
      <Plant
        planting={forecast.pot.planting}
        seed={forecast.pot.id}
        is_wilting={@need is :found_dry | :likely_dry}
      />
    </span>
    <span class="tag">
      <strong>{forecast.pot.name}</strong>
      <small>{@status}</small>
      if forecast.moisture(today.day) is some(percent) {
        <span class="gauge"><span style.width="{percent}%"></span></span>
      }
    </span>
  </button>
}
