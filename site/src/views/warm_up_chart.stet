// The model's curves for a room's warm-ups, with a dot for each reading that they should end on.
import ../rules/hall { Room }
import ../rules/heat { Model, degrees_text, to_float }
import ../rules/warm_ups { WarmUp }

// This is drawn, without a dot, for a room that has no warm-ups.
const typical = WarmUp { outside: 3.0, from: 8.0, to: 18.0, minutes: 180 }

data Axes { hours: Int, low: Int, high: Int }

// The axes run to whole hours, and to multiples of five degrees.
fn axes_for(warm_ups: [WarmUp], model: Model) -> Axes {
  var minutes = 60, low = 5.0, high = 20.0
  for warm_up in warm_ups {
    minutes = max(minutes, warm_up.minutes)
    low = min(low, to_float(warm_up.from))
    high = max(high, max(to_float(warm_up.to), warm_up.predicted(model)))
  }

  Axes {
    hours: minutes.ceil_div(60),
    low: (low / 5.0).floor().to_int_clamped(-20, 20) * 5,
    high: (high / 5.0).ceil().to_int_clamped(-20, 20) * 5,
  }
}

fn Axes.x(self, minutes: Int) -> F64 {
  (30.0 + 300.0 * F64(minutes) / F64(@hours * 60)).round_to(1)
}

fn Axes.y(self, degrees: F64) -> F64 {
  (130.0 - 120.0 * (degrees - F64(@low)) / F64(@high - @low)).round_to(1)
}

fn curves(warm_up: WarmUp, model: Model, axes: Axes) -> (Text, Text) {
  var air = List<Text>(), walls = List<Text>()
  for step in 0..=warm_up.minutes.ceil_div(5) {
    minutes = min(step * 5, warm_up.minutes)
    state = model.warm_up(to_float(warm_up.from), to_float(warm_up.outside), minutes)
    air.push("{axes.x(minutes)},{axes.y(state.air)}")
    walls.push("{axes.x(minutes)},{axes.y(state.wall)}")
  }

  (air.join(" "), walls.join(" "))
}

pub view WarmUpChart(room: Room) {
  live model = room.model()
  live drawn: List<WarmUp> = if room.warm_ups.is_empty() { [typical] } else { room.warm_ups }
  live axes = axes_for(@drawn, @model)

  <svg viewBox="0 0 350 150" role="img" aria-label="How {room.name} warms up">
    <Grid axes={@axes}/>
    for at, warm_up in @drawn key at {
      (air, walls) = curves(warm_up, @model, @axes)
      <polyline class="walls" points={walls}/>
      <polyline class="air" points={air}/>
    }
    for at, warm_up in room.warm_ups key at {
      (x, y) = (@axes.x(warm_up.minutes), @axes.y(to_float(warm_up.to)))
      <circle cx={x} cy={y} r="4"/>
      <text class="seen" x={x} y={y - 8.0}>{degrees_text(warm_up.to)}</text>
    }
  </svg>
}

view Grid(axes: Axes) {
  for degrees in axes.low..=axes.high by if axes.high - axes.low > 30 { 20 } else { 5 } {
    <path class="grid" d="M30 {axes.y(F64(degrees))}h300"/>
    <text class="degrees" x="25" y={axes.y(F64(degrees)) + 3.5}>"{degrees}°"</text>
  }
  for hour in 1..=axes.hours { <text x={axes.x(hour * 60)} y="145">"{hour} h"</text> }
}
