// How a room warms and cools. It has two temperatures: its air, which the radiators heat quickly,
// and its walls, which take heat from the air for hours and then give it back.
import json { Json }

pub type Degrees = Decimal(1)

pub fn to_float(degrees: Degrees) -> F64 { F64(degrees.units) / 10.0 }

// A room at 17.96° hasn't reached 18°, so this rounds down. The tiny allowance is for a number such
// as 19.3, which a float holds as slightly less.
pub fn round_down(degrees: F64) -> Degrees {
  Degrees.units((degrees * 10.0 + 1e-9).floor().to_int() else panic("that isn't a temperature"))
}

// Writes "18°" or "17.5°".
pub fn degrees_text(degrees: Degrees) -> Text { "{degrees}°".replace(".0°", "°") }

// `mass` is how many times as much heat the walls hold as the air and the furniture. `leak` is the
// share of their lead over the outdoors that they lose in an hour.
pub table Walls | label: Str | mass: F64 | leak: F64 {
  stone         | "Stone"    | 12.0      | 0.025
  brick         | "Brick"    | 8.0       | 0.03
  timber        | "Timber"   | 3.0       | 0.07
}

pub Walls is Json

// The share of its lead over the outdoors that the air loses to draughts in an hour.
const draught = 0.2

// `lift` is the degrees an hour that the radiators add to the air. `soak` is the share of its lead
// over the walls that the air gives them in an hour. Those two are found from the warm-ups.
pub data Model { lift: F64, soak: F64, walls: Walls }

pub data State { air: F64, wall: F64 }

// Lets up to five minutes pass with the radiators off.
pub fn Model.drift(self, state: State, outside: F64, hours: F64) -> State {
  into_walls = @soak * (state.air - state.wall)
  State {
    air: state.air - hours * (into_walls + draught * (state.air - outside)),
    wall: state.wall + hours * (into_walls / @walls.mass - @walls.leak * (state.wall - outside)),
  }
}

// Follows a room that starts with its air and walls equally cold, with the radiators full on.
pub fn Model.warm_up(self, start: F64, outside: F64, minutes: Int) -> State {
  var state = State { air: start, wall: start }
  for done in 0..minutes by 5 {
    hours = F64(min(5, minutes - done)) / 60.0
    state = @drift(state, outside, hours)
    state.air += @lift * hours
  }

  state
}
