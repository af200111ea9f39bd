// The week's bookings, with how warm each would be on the timer.
import fields
import icons { Icon }
import extra/data_table
import ../rules/hall { Place }
import ../rules/heat { Degrees, degrees_text }
import ../rules/week { tick_at }
import ../state/plan
import ../state/saved
import ./booking_form { BookingForm }

// `when` is never shown. It's the tick of the week, padded so that it sorts as the week goes.
data Row {
  id: Text,
  place: Place,
  name: Text,
  when: Text,
  room: Text,
  wanted: Degrees,
  at_start: Degrees,
  times: Text,
  is_cold: Bool,
}

Row is fields.Fields

const columns = [
  data_table.column("name", "Booking"),
  data_table.column("when", "When", width: 150),
  data_table.column("room", "Room", width: 150),
  data_table.column("wanted", "Wants", width: 80, numeric: true),
  data_table.column("at_start", "On arrival", width: 110, numeric: true),
  data_table.column("is_cold", "Verdict", width: 130),
  data_table.actions_column("Actions", width: 88),
]

fn list_rows() -> List<Row> {
  var rows = List<Row>()
  for room_at, room in plan.hall.rooms {
    for at, booking in room.bookings {
      place = Place { room: room_at, booking: at }
      start = tick_at(booking.day, booking.span.start)
      rows.push(Row {
        id: "{room.name} {booking.name} {start} {booking.span.end} {booking.wanted}",
        place,
        when: start.zero_pad(4),
        name: booking.name,
        room: room.name,
        wanted: booking.wanted,
        at_start: plan.by_timer.forecasts[room_at].air[start],
        times: "{booking.day.short} {booking.span.label()}",
        is_cold: plan.by_timer.is_cold(place),
      })
    }
  }

  number_twins(edit rows)
  rows
}

// The focus stays with a row's id, so that has to say which booking it is, and not where it's kept.
// Bookings that are just alike are numbered, and all get new ids if one of them comes or goes.
fn number_twins(edit rows: List<Row>) {
  var twins = Map<Text, List<Size>>()
  for at, row in rows { twins.get_or_insert(row.id, []).push(at) }
  for id, positions in twins {
    for number, at in positions { rows[at].id = "{number} of {positions.size} {id}" }
  }
}

type Form = closed | adding | editing(Place)

pub view Bookings() {
  var form = Form.closed
  live rows = list_rows()
  live table =
    data_table.table(@rows, row => copy row.id, columns, default_sort: "when", is_paged: false)

  // A row that's far out of view isn't drawn, and so can't take the focus until it's revealed.
  fn focus_saved(place: Place) {
    row = @rows.first_where(it => it.place == place) else panic("a saved booking has a row")
    Window.reveal_row("bookings", row.id)
    Window.focus("edit-{place.room}-{place.booking}")
  }

  // The focus goes to the row that takes this one's place, but to neither of its buttons.
  fn delete(row: Row) {
    index = @table.page.find_where(it => it.id == row.id) else return
    saved.change(it => it.remove_booking(row.place))
    next = @table.page.get(index) else @table.page.last() else return
    Window.focus("buttons-{next.record.place.room}-{next.record.place.booking}")
  }

  <section class="panel padded bookings">
    <div class="titled">
      <div>
        <h2>"Bookings"</h2>
        <p class="muted">
          "Who uses the hall in a usual week, and how warm the timer would have it."
        </p>
      </div>
      <button class="primary" on.click={@form = :adding}>
        <Icon name={icons.plus}/>"Add a booking"
      </button>
    </div>
    <data_table.Table
      id="bookings"
      table={@table}
      label="Bookings"
      empty="Nobody has booked yet. Add a booking to begin."
    >
      view cell(row, field) {
        match field {
          "when" => "{row.times}"
          "wanted" => "{degrees_text(row.wanted)}"
          "at_start" => "{row.at_start}°"
          "is_cold" => <span class="verdict" class.cold={row.is_cold}>
            if row.is_cold { "Cold" } else { "Warm" }
          </span>
          "actions" => <RowButtons
            row={row}
            on.edit={@form = :editing(row.place)}
            on.delete={delete(row)}
          />
          else => "{@table.cell_text(row, field)}"
        }
      }
    </data_table.Table>
    match @form {
      :closed => {}
      :adding => <BookingForm place={none} on.close={@form = :closed}/>
      :editing(place) => <BookingForm
        place={place}
        on.close={@form = :closed}
        on.move={focus_saved(value)}
      />
    }
  </section>
}

// The next row moves up under the pointer, so the second click of a double one mustn't delete it.
view RowButtons(row: Row, on.edit, on.delete) {
  <span
    class="buttons"
    id="buttons-{row.place.room}-{row.place.booking}"
    tabindex="-1"
    role="group"
    aria-label="{row.name}, {row.times}"
  >
    <button
      class="ghost icon small"
      id="edit-{row.place.room}-{row.place.booking}"
      aria-label="Edit {row.name}, {row.times}"
      on.click={on.edit()}
    >
      <Icon name={icons.pencil}/>
    </button>
    <button
      class="ghost icon small"
      aria-label="Delete {row.name}, {row.times}"
      on.click={if event.click_count < 2 { on.delete() }}
    >
      <Icon name={icons.trash}/>
    </button>
  </span>
}
