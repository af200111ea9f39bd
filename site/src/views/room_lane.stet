// A room's track: its air and walls through the day, over the bookings that they have to satisfy.
import ../rules/forecast { Readings }
import ../rules/hall { Booking, Hall, Place }
import ../rules/heat { Degrees, degrees_text, to_float }
import ../rules/week { Day, day_ticks, tick_at }
import ../state/plan
import ../state/playhead
import ./bars { Bar, minute_under, percent }

// The temperatures at the bottom and the top of a track. They don't depend on the clips, so the
// curves hold still while one is trimmed.
data Scale { low: F64, high: F64 }

fn scale_for(hall: Hall) -> Scale {
  var warmest = F64(hall.weather.day), coldest = F64(hall.weather.night)
  for room in hall.rooms {
    warmest = max(warmest, to_float(room.thermostat))
    for booking in room.bookings {
      warmest = max(warmest, to_float(booking.wanted))
      coldest = min(coldest, to_float(booking.wanted))
    }
  }

  Scale { low: coldest - 2.0, high: warmest + 3.0 }
}

// How far down the track a temperature is, in percent.
fn Scale.depth(self, degrees: Degrees) -> F64 {
  ((@high - to_float(degrees)) * 100.0 / (@high - @low)).round_to(1)
}

fn curve(readings: Readings, day: Day, scale: Scale) -> Text {
  midnight = tick_at(day, 0)
  List.filled_by(day_ticks + 1, tick => "{tick},{scale.depth(readings[midnight + tick])}").join(" ")
}

live scale = scale_for(plan.hall)

pub view RoomLane(at: Size) {
  var is_scrubbing = false

  <div
    class="room-lane"
    on.pointerdown={
      @is_scrubbing = event.button == 0
      if @is_scrubbing { playhead.scrub_to(minute_under(event)) }
    }
    on.pointermove={if @is_scrubbing { playhead.scrub_to(minute_under(event)) }}
    on.pointerup={@is_scrubbing = false}
    on.pointercancel={@is_scrubbing = false}
  >
    <Bookings at={at}/>
    <Curves at={at}/>
    <Dots at={at}/>
  </div>
}

view Bookings(at: Size) {
  room = plan.hall.rooms.get(at) else return

  for index, booking in room.bookings key index {
    if booking.day != playhead.day { continue }
    is_cold = playhead.outlook.is_cold(Place { room: at, booking: index })
    <Bar
      span={booking.span}
      class="booking"
      class.cold={is_cold}
      style.top="{@scale.depth(booking.wanted)}%"
      title={describe(booking, is_cold)}
    >
      <span>"{booking.name} " <b>{degrees_text(booking.wanted)}</b></span>
    </Bar>
  }
}

fn describe(booking: Booking, is_cold: Bool) -> Text {
  verdict = if is_cold { "would be cold" } else { "stays warm" }
  "{booking.name}, {booking.span.label()}, wants {degrees_text(booking.wanted)} and {verdict}"
}

view Curves(at: Size) {
  week = playhead.outlook.forecasts.get(at) else return
  air = curve(week.air, playhead.day, @scale)

  <svg viewBox="0 0 {day_ticks} 100" preserveAspectRatio="none" aria-hidden="true">
    <polygon class="glow" points="0,100 {air} {day_ticks},100"/>
    <polyline class="walls" points={curve(week.wall, playhead.day, @scale)}/>
    <polyline class="air" points={air}/>
  </svg>
}

view Dots(at: Size) {
  week = playhead.outlook.forecasts.get(at) else return

  <i
    class="dot walls"
    style.left="{percent(playhead.minute)}%"
    style.top="{@scale.depth(week.wall[playhead.tick])}%"
  ></i>
  <i
    class="dot air"
    style.left="{percent(playhead.minute)}%"
    style.top="{@scale.depth(week.air[playhead.tick])}%"
  ></i>
}

pub view RoomReadings(at: Size) {
  week = playhead.outlook.forecasts.get(at) else return

  <span class="reading air"><b>"{week.air[playhead.tick]}°"</b>" air"</span>
  <span class="reading walls"><b>"{week.wall[playhead.tick]}°"</b>" walls"</span>
}
