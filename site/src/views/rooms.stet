// The rooms, what the page has learned about each from its warm-ups, and the price of fuel.
import browser
import icons { Icon }
import unicode
import ../rules/hall { Room, most_rooms, price_text, read_price }
import ../rules/heat { degrees_text }
import ../rules/warm_ups { worst_miss }
import ../rules/week { length_text }
import ../state/notice { Notice }
import ../state/saved
import ./room_forms { RoomForm, WarmUpForm }
import ./warm_up_chart { WarmUpChart }

type Form = closed | new_room | room(Size) | warm_up(Size)

pub view Rooms() {
  var form = Form.closed

  <div class="panel rooms">
    <div class="titled padded">
      <div>
        <h2>"Rooms and warm-ups"</h2>
        <p class="muted">
          "After a night without heat, switch on and read a thermometer half an hour later, and again after a few hours."
        </p>
      </div>
      if saved.hall.rooms.size < most_rooms {
        <button on.click={@form = :new_room}><Icon name={icons.plus}/>"Add a room"</button>
      }
    </div>
    for at, room in saved.hall.rooms key at {
      <RoomCard at={at} room={room} on.open={@form = value}/>
    }
    <FuelFields/>
    match @form {
      :closed => {}
      :new_room => <RoomForm at={none} on.close={@form = :closed}/>
      :room(at) => <RoomForm
        at={at}
        on.close={@form = :closed}
        on.remove={Window.focus("room-{min(at, saved.hall.rooms.size - 1)}")}
      />
      :warm_up(at) => <WarmUpForm at={at} on.close={@form = :closed}/>
    }
  </div>
}

view RoomCard(at: Size, room: Room, on.open: Form) {
  <section class="room padded" aria-label={room.name}>
    <div class="facts" id="room-{at}" tabindex="-1">
      <div>
        <h3>{room.name}</h3>
        <p class="muted">
          "{room.radiators} kW of radiators · thermostat at {degrees_text(room.thermostat)} · {unicode.lower(room.walls.label)} walls"
        </p>
      </div>
      <ul>
        for index, warm_up in room.warm_ups key index {
          told = "{degrees_text(warm_up.from)} to {degrees_text(warm_up.to)} in {length_text(warm_up.minutes)}"
          // The button is replaced when the room changes, and leaves the focus with its row.
          <li tabindex="-1">
            <span><b>{told}</b> ", with {degrees_text(warm_up.outside)} outside"</span>
            <button
              key={room}
              class="ghost icon small"
              aria-label="Delete {told}"
              on.click={
                if event.click_count < 2 { saved.change(it => it.rooms[at].warm_ups.remove(index)) }
              }
            >
              <Icon name={icons.x}/>
            </button>
          </li>
        }
      </ul>
      <p class="trust">{trust(room)}</p>
      <div class="row">
        <button
          class="small"
          aria-label="Add a warm-up to {room.name}"
          on.click={on.open(:warm_up(at))}
        >
          <Icon name={icons.thermometer}/>"Add a warm-up"
        </button>
        <button class="ghost small" aria-label="Edit {room.name}" on.click={on.open(:room(at))}>
          <Icon name={icons.pencil}/>"Edit the room"
        </button>
      </div>
    </div>
    <WarmUpChart room={room}/>
  </section>
}

// Says how far the forecast for this room can be trusted.
fn trust(room: Room) -> Text {
  if room.warm_ups.is_empty() {
    return "With no warm-up to go by, this room's forecast is only a guess."
  }

  miss = worst_miss(room.warm_ups, room.model())
  if miss > 1.0 {
    return "The forecast misses a warm-up by {miss.to_fixed(1)}°. Check for a wrong reading."
  }

  if room.warm_ups.any(warm_up => warm_up.to >= room.thermostat) {
    return "A warm-up ends at or above the thermostat. If that had cut in, the room really warms faster."
  }

  shortest = room.warm_ups.map(warm_up => Int(warm_up.minutes)).min() else 0
  if room.warm_ups.all(warm_up => warm_up.minutes < 2 * shortest) {
    return "Add a much shorter or longer warm-up, to show how much heat the walls take."
  }

  "The forecast matches these to within {(max((miss * 10.0).ceil(), 1.0) / 10.0).to_fixed(1)}°."
}

// In some languages, a phone's keypad has a decimal comma and no point.
fn with_point(number: Str) -> Text {
  style = NumberFormat(navigator.language) catch _ { return number }
  if style.format(0.5).has(',') { number.replace(",", ".") } else { number }
}

view FuelFields() {
  // This is the view's own, so it also goes on leaving Rooms.
  var refusal = Notice<Text>()

  fn set_price(typed: Str) {
    price = read_price(with_point(unicode.trim(typed))) else return @refusal.post(
      "That wasn't saved. Give from 0 to 200 pence, with up to four decimals."
    )

    @refusal.clear()
    saved.change(it => it.fuel.price = price)
  }

  fuel = saved.hall.fuel

  <section class="fuel padded">
    <h3>"Fuel"</h3>
    <div class="pair">
      <label>
        "Price (pence a kWh)"
        <input inputmode="decimal" value={price_text(fuel.price)} on.change={set_price(value)}/>
      </label>
      <label>
        "Boiler efficiency (%)"
        <input
          inputmode="numeric"
          value={fuel.efficiency}
          on.change={saved.change(it => it.fuel.efficiency = value)}
        />
      </label>
    </div>
    <div class="refusal">
      if @refusal.current() is some(words) { <p class="danger" role="alert">{words}</p> }
    </div>
  </section>
}
