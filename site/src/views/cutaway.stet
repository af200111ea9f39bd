// One room of the picture. Its air and its walls are each painted by their own temperature.
import ../rules/hall { Booking, Room }
import ../rules/heat { Walls, to_float }
import ../state/plan
import ../state/playhead
import ./colors

pub const ground = 216.0
const wall = 15.0

pub view Cutaway(at: Size, width: F64) {
  room = plan.hall.rooms.get(at) else return
  week = playhead.outlook.forecasts.get(at) else return
  (air, walls) = (week.air[playhead.tick], week.wall[playhead.tick])
  (air_color, wall_color) =
    (colors.of_temperature(to_float(air)), colors.of_temperature(to_float(walls)))
  eaves = if at == 0 { 84.0 } else { 100.0 }

  if at == 0 { <Chimney left={width * 0.72}/> }
  <rect
    class="walls"
    y={eaves}
    width={width}
    height={ground - eaves}
    fill="rgb({wall_color.red} {wall_color.green} {wall_color.blue})"
  />
  <Courses walls={room.walls} width={width} eaves={eaves}/>
  <rect
    class="air"
    x={wall}
    y={eaves + wall}
    width={width - 2.0 * wall}
    height={ground - eaves - wall}
    fill="rgb({air_color.red} {air_color.green} {air_color.blue})"
  />
  <path class="roof" d="M-7 {eaves}L{width / 2.0} {eaves - width * 0.19}L{width + 7.0} {eaves}Z"/>
  if at == 0 { <Bunting width={width} top={eaves + wall}/> }
  <text class="air-reading" x={width / 2.0} y="141">"{air}°"</text>
  <text class="wall-reading" x={width / 2.0} y="156">"walls {walls}°"</text>
  <Radiator is_hot={playhead.is_heating and air <= room.thermostat}/>
  if most_demanding(room) is some(booking) {
    <Visitors width={width} is_cold={air < booking.wanted}/>
  }
  <text class="name" x={width / 2.0} y={ground + 16.0}>{room.name}</text>
}

// Of the bookings that are in the room now, the one that wants it warmest.
fn most_demanding(room: Room) -> Booking? {
  room.bookings
    .filter(booking => booking.day == playhead.day and booking.span.has(playhead.minute))
    .max_by(booking => booking.wanted)
}

// The joints between the stones, the bricks or the boards.
view Courses(walls: Walls, width: F64, eaves: F64) {
  rise = match walls {
    :stone => 15
    :brick => 8
    :timber => 5
  }

  <g class="courses courses-{walls.name}">
    for course in 1..(ground - eaves).to_int_clamped(0, 240) / rise + 1 {
      <path d="M0 {eaves + F64(course * rise)}h{width}"/>
    }
  </g>
}

view Chimney(left: F64) {
  <g class="smoke" class.rising={playhead.is_heating} transform="translate({left + 8.0} 32)">
    for _puff in 0..3 { <circle r="7"/> }
  </g>
  <path class="chimney" d="M{left} 80V40h-2v-5h20v5h-2V80Z"/>
}

view Bunting(width: F64, top: F64) {
  flags = ((width - 2.0 * wall) / 17.0).to_int_clamped(0, 40)

  <g class="bunting">
    for flag in 0..flags { <path d="M{wall + 4.0 + F64(flag) * 17.0} {top}h12l-6 11Z"/> }
  </g>
}

view Radiator(is_hot: Bool) {
  <g class="radiator" class.hot={is_hot} transform="translate({wall + 7.0} {ground - 29.0})">
    <path class="shimmer" d="M5 -5q-4-5 0-9t0-9M14 -5q-4-5 0-9t0-9M23 -5q-4-5 0-9t0-9"/>
    for fin in 0..4 { <rect x={fin * 7} width="6" height="26" rx="3"/> }
  </g>
}

view Visitors(width: F64, is_cold: Bool) {
  count = ((width - 72.0) / 29.0).to_int_clamped(1, 7)

  <g class="visitors" class.shivering={is_cold}>
    for person in 0..count {
      <g transform="translate({68 + person * 29} {ground}) scale({1.0 - F64(person % 3) * 0.09})">
        <g class="person">
          <path class="legs" d="M-3.5 0v-13M3.5 0v-13"/>
          <path class="coat" d="M-9-11v-14a9 9 0 0 1 18 0v14Z"/>
          <circle class="head" cy="-40" r="6.5"/>
          if is_cold {
            <path
              class="woollens"
              d="M-7-41a7 8 0 0 1 14 0ZM0-48a2.5 2.5 0 1 1 .1 0ZM-7-35h14v4h-2v10h-4v-10h-8Z"
            />
          }
        </g>
      </g>
    }
  </g>
}
