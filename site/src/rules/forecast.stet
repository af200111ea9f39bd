// Follows a room's temperatures through a week of heating.
import math { tau }
import ./hall { Room, Weather }
import ./heat { Degrees, Model, State, round_down, to_float }
import ./schedule { Heating }
import ./week { Day, Span, day_ticks, tick_at, tick_minutes, week_ticks }

const tick_hours = F64(tick_minutes) / 60.0

// There's one for each tick, and one more for the midnight that ends Sunday.
pub type Readings = List<Degrees> where it.size == week_ticks + 1

pub data Forecast { air: Readings, wall: Readings, heat_kwh: F64 }

// How far the outdoors has got from the night's low, at 03:00, to the day's high, at 15:00.
const day_warmth: List<F64> = List.filled_by(day_ticks, tick => {
  0.5 - 0.5 * (tau * (F64(tick) * tick_hours - 3.0) / 24.0).cos()
})

pub fn outside(weather: Weather, tick: Int) -> F64 {
  F64(weather.night) + F64(weather.day - weather.night) * day_warmth[tick % day_ticks]
}

// The week repeats, so Monday starts with whatever warmth Sunday left in the walls. To find that,
// the room is put through the week once before anything is written down.
pub fn forecast(room: Room, model: Model, weather: Weather, heating: Heating) -> Forecast {
  is_on = on_ticks(heating)
  thermostat = to_float(room.thermostat)
  var state = State { air: F64(weather.night), wall: F64(weather.night) }
  for tick in 0..week_ticks {
    _ = advance(edit state, model, outside(weather, tick), is_on[tick], thermostat)
  }

  var air: List<Degrees> = [round_down(state.air)], wall: List<Degrees> = [round_down(state.wall)]
  var hours_full_on = 0.0
  for tick in 0..week_ticks {
    hours_full_on += advance(edit state, model, outside(weather, tick), is_on[tick], thermostat)
    air.push(round_down(state.air))
    wall.push(round_down(state.wall))
  }

  Forecast { air, wall, heat_kwh: hours_full_on * F64(room.radiators.units) / 10.0 }
}

// Lets a tick pass, and returns the hours for which the thermostat let the radiators run.
fn advance(edit state: State, model: Model, outdoors: F64, is_on: Bool, thermostat: F64) -> F64 {
  state = model.drift(state, outdoors, tick_hours)
  if not is_on or state.air >= thermostat { return 0.0 }
  unheated = state.air
  state.air = min(unheated + model.lift * tick_hours, thermostat)
  (state.air - unheated) / model.lift
}

// One of these spans has this tick of the week in it.
spec fn heats(day: Day, spans: [Span], tick: Int) -> Bool {
  any span in spans { span.start <= 5 * (tick - Int(day) * 288) < span.end }
}

fn on_ticks(heating: Heating) -> List<Bool> {
  // The forecast has the heating on in just the ticks that its spans cover.
  claim result.size == week_ticks
  claim every tick, is_on in result {
    is_on == any day: Day { heats(day, heating.on(day).spans, tick) }
  }

  var is_on = List.filled(week_ticks, false)
  for at, day in Day.all {
    invariant every tick, is_set in is_on {
      is_set == any done: Day { Int(done) < at and heats(done, heating.on(done).spans, tick) }
    }

    spec before = is_on
    for next, span in heating.on(day).spans {
      invariant every tick, is_set in is_on {
        is_set == (before[tick] or heats(day, heating.on(day).spans[..next], tick))
      }

      for tick in tick_at(day, span.start)..tick_at(day, span.end) { is_on[tick] = true }
    }
  }

  is_on
}
