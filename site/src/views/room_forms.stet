import unicode
import ../rules/hall { Comfort, Kilowatts, Room }
import ../rules/heat { Walls }
import ../rules/warm_ups { Length, Reading, WarmUp }
import ../state/saved
import ./form_dialog { FormDialog }

const blank = Room { name: "", radiators: 4.0, thermostat: 20.0, walls: :brick }

// Edits the room at this position, or adds one if that's none.
pub view RoomForm(at: Size?, on.close, on.remove) {
  live original: Room = if at is some(index) {
    saved.hall.rooms.get(index) else blank
  } else {
    blank
  }

  var name = @original.name
  var radiators: Kilowatts? = @original.radiators
  var thermostat: Comfort? = @original.thermostat
  var walls = @original.walls
  var problem: Text? = none

  fn refuse(reason: Str) { @problem = reason }

  fn save() {
    if unicode.trim(@name).is_empty() { return refuse("Give the room a name.") }
    room = Room {
      ..@original,
      name: unicode.trim(@name),
      radiators: @radiators else return refuse("Give the radiators' output."),
      thermostat: @thermostat else return refuse("Give the thermostat's setting."),
      walls: @walls,
    }

    is_made = saved.change(it => if at is some(index) {
      it.rooms[index] = copy room
    } else {
      it.rooms.push(copy room)
    })

    if is_made { on.close() } else { refuse(saved.refusal) }
  }

  <FormDialog
    title={if at is none { "Add a room" } else { "Edit the room" }}
    problem={@problem}
    on.save={save()}
    on.close={on.close()}
  >
    <div class="pair">
      <label>"Name" <input autofocus maxlength="18" value={edit @name}/></label>
      <label>
        "Walls"
        <select value={edit @walls}>
          for choice in Walls.all { <option value={choice.name}>{choice.label}</option> }
        </select>
      </label>
      <label>"Radiators (kW)" <input inputmode="decimal" value={edit @radiators}/></label>
      <label>"Thermostat (°C)" <input inputmode="decimal" value={edit @thermostat}/></label>
    </div>
    <p class="muted">
      "A large radiator gives about 2 kW. The total sets the cost, and the warm-ups set the speed."
    </p>
    if at is some(index) and saved.hall.rooms.size > 1 {
      <button
        type="button"
        class="link danger"
        on.click={
          saved.change(it => it.rooms.remove(index))
          on.close()
          on.remove()
        }
      >
        "Remove this room and its {@original.bookings.size.with_noun("booking", "bookings")}"
      </button>
    }
  </FormDialog>
}

pub view WarmUpForm(at: Size, on.close) {
  var outside: Reading? = none
  var from: Reading? = none
  var to: Reading? = none
  var minutes: Length? = none
  var problem: Text? = none

  fn refuse(reason: Str) { @problem = reason }

  fn save() {
    (some(outdoors), some(first), some(last), some(length)) =
      (@outside, @from, @to, @minutes) else return refuse("Fill in all four numbers.")
    if last <= first { return refuse("The room has to end warmer than it started.") }
    warm_up = WarmUp { outside: outdoors, from: first, to: last, minutes: length }
    is_made = saved.change(it => it.rooms[at].warm_ups.push(warm_up))
    if is_made { on.close() } else { refuse(saved.refusal) }
  }

  // A phone's decimal keypad has no minus sign, so the fields that can be below zero don't ask for
  // it.
  <FormDialog title="Add a warm-up" problem={@problem} on.save={save()} on.close={on.close()}>
    <p class="muted">
      "Start after a night without heat, and take the last reading before the thermostat cuts in."
    </p>
    <div class="pair">
      <label>"Room at the start (°C)" <input autofocus value={edit @from}/></label>
      <label>"Room at the end (°C)" <input inputmode="decimal" value={edit @to}/></label>
      <label>"Minutes of heating" <input inputmode="numeric" value={edit @minutes}/></label>
      <label>"Outside (°C)" <input value={edit @outside}/></label>
    </div>
  </FormDialog>
}
