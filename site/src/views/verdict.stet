// What the proposed program comes to: its settings, its cost and who it would leave cold.
import icons { Icon }
import ../rules/cold { ColdBooking }
import ../rules/draft { longest_lead_hours, remedy }
import ../rules/grouping
import ../rules/heat { degrees_text }
import ../rules/outlook { pounds_text }
import ../rules/overnight { overnight_notes }
import ../rules/switches { lines }
import ../rules/week { length_text }
import ../state/plan
import ../state/playhead
import ../state/saved

pub view Settings() {
  <section class="settings">
    <h2>"Set the timer to"</h2>
    <p class="muted">"These few times cover all of the week's clips."</p>
    <dl>
      for at, group in plan.program.groups key at {
        <div>
          <dt>{grouping.label(group.days)}</dt>
          <dd>
            for index, line in lines(group.switches) key index {
              <span class.muted={group.switches.is_empty()}>{line}</span>
            }
          </dd>
        </div>
      }
    </dl>
    <OvernightNotes/>
    <SwitchTimes/>
  </section>
}

pub view OvernightNotes() {
  for at, note in overnight_notes(plan.by_timer.heating) key at {
    <p class="overnight"><Icon name={icons.moon}/>{note}</p>
  }
}

pub view SwitchTimes() {
  (used, capacity) = (plan.program.switch_times(), plan.hall.timer.capacity)
  switches = plan.program.groups.flat_map(group => copy group.switches)

  <p class="switch-times">
    <span class="pins" aria-hidden="true">
      for pin in 0..capacity {
        <i class.used={pin < used} class.off={switches.get(pin)?.is_on == false}></i>
      }
    </span>
    <span>"{used} of {capacity} switch times"</span>
  </p>
}

pub view Cost(children: view()) {
  <section class="cost">
    <p class="figure"><strong>{pounds_text(plan.by_timer.pence)}</strong>" a week, estimated"</p>
    <p class="muted">
      "On for {length_text(plan.by_timer.heating.minutes())}, using {plan.by_timer.fuel_kwh.to_fixed(0)} kWh. "
      "Your clips alone would cost {pounds_text(plan.by_clips.pence)}."
    </p>
    children()
  </section>
}

pub view ColdList(on.show) {
  live cold = plan.by_timer.cold
  live guessed = plan.hall.rooms.filter(room => room.warm_ups.is_empty()).map(room => room.name)
  live rescued = plan.by_clips.cold.count(entry => not plan.by_timer.is_cold(entry.place))

  <section class="cold-list" id="cold-list" tabindex="-1">
    if plan.hall.rooms.all(room => room.bookings.is_empty()) {
      <h2>"No bookings yet"</h2>
    } else if @cold.is_empty() {
      <h2 class="snug"><Icon name={icons.circle_check}/>"Every booking is warm"</h2>
    } else {
      <h2 class="chilly">
        <Icon name={icons.snowflake}/>{@cold.size.with_noun("cold booking", "cold bookings")}
      </h2>
      <ul>
        for entry in @cold key entry.place { <ColdEntry entry={entry} on.show={on.show()}/> }
      </ul>
    }
    if not @guessed.is_empty() {
      <p class="muted guess">
        "The forecast is only a guess until you add a warm-up for {@guessed.join(", ")}."
      </p>
    }
    if @rescued > 0 {
      <p class="muted rescued">
        "The timer's extra heat warms {@rescued.with_noun("booking", "bookings")} that your clips alone would leave cold."
      </p>
    }
  </section>
}

view ColdEntry(entry: ColdBooking, on.show) {
  room = plan.hall.rooms.get(entry.place.room) else return
  booking = entry.booking

  <li>
    <p>
      <strong>{booking.name}</strong> <small>
        "{booking.day.short} {booking.span.label()} · {room.name}"
      </small>
    </p>
    <p>{describe(entry)}</p>
    <div class="row">
      match remedy(plan.clips, booking, room, plan.hall.weather, plan.hall.timer) {
        :heat_longer => <button
          class="primary small"
          aria-label="Warm up {booking.name}"
          on.click={saved.warm_up(entry)}
        >
          "Warm it up"
        </button>
        :raise_thermostat => <p class="why">
          "The room's thermostat stops at {degrees_text(room.thermostat)}."
        </p>
        :out_of_reach => <p class="why">
          "Even {longest_lead_hours} hours of heat beforehand isn't enough in this weather."
        </p>
      }
      <button
        class="ghost small"
        aria-label="Show {booking.name}"
        on.click={
          playhead.show_booking(booking)
          on.show()
        }
      >
        "Show me"
      </button>
    </div>
  </li>
}

fn describe(entry: ColdBooking) -> Text {
  (chill, wanted) = (entry.chill, degrees_text(entry.booking.wanted))
  fall = if chill.lowest < chill.at_start { " and falls to {chill.lowest}°" } else { "" }
  "On the timer, it starts at {chill.at_start}°{fall}. It's below {wanted} for about {length_text(chill.minutes)}."
}
