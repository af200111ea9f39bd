// The rooms, and what the page has learned about each from its warm-ups.
import icons { Icon }
import unicode
import ../rules/hall { Room, most_rooms }
import ../rules/heat { degrees_text }
import ../rules/trust { trust }
import ../rules/week { length_text }
import ../state/saved
import ./fuel_fields { FuelFields }
import ./room_forms { RoomForm, WarmUpForm }
import ./warm_up_chart { WarmUpChart }

type Form = closed | new_room | room(Size) | warm_up(Size)

pub view Rooms() {
  var form = Form.closed

  <div class="panel rooms">
    <div class="titled padded">
      <div>
        <h2>"Rooms and warm-ups"</h2>
        <p class="muted">
          "After a night without heat, switch on and read a thermometer half an hour later, and again after a few hours."
        </p>
      </div>
      if saved.hall.rooms.size < most_rooms {
        <button on.click={@form = :new_room}><Icon name={icons.plus}/>"Add a room"</button>
      }
    </div>
    for at, room in saved.hall.rooms key at {
      <RoomCard at={at} room={room} on.open={@form = value}/>
    }
    <FuelFields/>
    match @form {
      :closed => {}
      :new_room => <RoomForm at={none} on.close={@form = :closed}/>
      :room(at) => <RoomForm
        at={at}
        on.close={@form = :closed}
        on.remove={Window.focus("room-{min(at, saved.hall.rooms.size - 1)}")}
      />
      :warm_up(at) => <WarmUpForm at={at} on.close={@form = :closed}/>
    }
  </div>
}

view RoomCard(at: Size, room: Room, on.open: Form) {
  <section class="room padded" aria-label={room.name}>
    <div class="facts" id="room-{at}" tabindex="-1">
      <div>
        <h3>{room.name}</h3>
        <p class="muted">
          "{room.radiators} kW of radiators · thermostat at {degrees_text(room.thermostat)} · {unicode.lower(room.walls.label)} walls"
        </p>
      </div>
      <ul>
        for index, warm_up in room.warm_ups key index {
          told = "{degrees_text(warm_up.from)} to {degrees_text(warm_up.to)} in {length_text(warm_up.minutes)}"
          // The button is replaced when the room changes, and leaves the focus with its row.
          <li tabindex="-1">
            <span><b>{told}</b> ", with {degrees_text(warm_up.outside)} outside"</span>
            <button
              key={room}
              class="ghost icon small"
              aria-label="Delete {told}"
              on.click={
                if event.click_count < 2 { saved.change(it => it.rooms[at].warm_ups.remove(index)) }
              }
            >
              <Icon name={icons.x}/>
            </button>
          </li>
        }
      </ul>
      <p class="trust">{trust(room)}</p>
      <div class="row">
        <button
          class="small"
          aria-label="Add a warm-up to {room.name}"
          on.click={on.open(:warm_up(at))}
        >
          <Icon name={icons.thermometer}/>"Add a warm-up"
        </button>
        <button class="ghost small" aria-label="Edit {room.name}" on.click={on.open(:room(at))}>
          <Icon name={icons.pencil}/>"Edit the room"
        </button>
      </div>
    </div>
    <WarmUpChart room={room}/>
  </section>
}
