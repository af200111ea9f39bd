import unicode
import ../rules/hall { Booking, Comfort, Place }
import ../rules/week { Day, Span, explain, field_text, read_span }
import ../state/saved
import ./form_dialog { FormDialog }

const blank = Booking {
  name: "",
  day: :monday,
  span: Span { start: 19 * 60, end: 21 * 60 },
  wanted: 18.0,
}

// Edits the booking at `place`, or adds one if that's none. Each day that's ticked gets its own.
// Saving puts a booking last in its room, and `on.move` tells where that is.
pub view BookingForm(place: Place?, on.close, on.move: Place) {
  var original: Booking = if place is some(it) {
    saved.hall.booking_at(it) else blank
  } else {
    blank
  }

  var name = @original.name
  var room: Int = place?.room else 0
  var days = Day.all.map(day => place is not none and day == @original.day)
  var start = field_text(@original.span.start)
  var end = field_text(@original.span.end)
  var wanted: Comfort? = @original.wanted
  var problem: Text? = none

  // Another tab may have changed the booking, or put a different one in its place.
  task close_if_stale {
    run while place is some(it) and saved.hall.booking_at(it) != @original

    on.close()
  }

  fn refuse(reason: Str) { @problem = reason }

  fn save() {
    title = unicode.trim(@name)
    if title.is_empty() { return refuse("Give the booking a name.") }
    ticked = Day.all.filter(day => @days[Int(day)])
    if ticked.is_empty() { return refuse("Tick at least one day.") }
    span = read_span(@start, @end) catch error { return refuse(explain(error)) }
    comfort = @wanted else return refuse("Give the temperature that it wants, from 5 to 30.")
    room_at = @room
    is_made = saved.change(it => {
      if place is some(old_place) { it.remove_booking(old_place) }
      for day in ticked {
        it.rooms[room_at].bookings.push(Booking { name: title, day, span, wanted: comfort })
      }
    })

    if not is_made { return refuse(saved.refusal) }
    on.close()
    on.move(Place { room: room_at, booking: saved.hall.rooms[room_at].bookings.size - ticked.size })
  }

  <FormDialog
    title={if place is none { "Add a booking" } else { "Edit the booking" }}
    problem={@problem}
    on.save={save()}
    on.close={on.close()}
  >
    <label>"Name" <input autofocus maxlength="60" value={edit @name}/></label>
    <fieldset>
      <legend>"Days"</legend>
      <div class="days">
        for at, day in Day.all key day {
          <label><input type="checkbox" checked={edit @days[at]}/>{day.short}</label>
        }
      </div>
    </fieldset>
    <div class="pair">
      <label>"From" <input type="time" value={edit @start}/></label>
      <label>"Until" <input type="time" value={edit @end}/></label>
      <label>
        "Room"
        <select value={edit @room}>
          for at, choice in saved.hall.rooms key at { <option value={at}>{choice.name}</option> }
        </select>
      </label>
      <label>"Wants (°C)" <input inputmode="decimal" value={edit @wanted}/></label>
    </div>
  </FormDialog>
}
