// Colors that follow a number: a temperature's, and the sky's.

pub data Color { red: Int, green: Int, blue: Int }

data Stop { at: F64, color: Color }

fn stop(at: F64, red: Int, green: Int, blue: Int) -> Stop {
  Stop { at, color: Color { red, green, blue } }
}

const by_degrees = [
  stop(0.0, 112, 152, 208),
  stop(7.0, 158, 194, 226),
  stop(12.0, 228, 228, 216),
  stop(16.0, 253, 216, 142),
  stop(20.0, 248, 160, 92),
  stop(26.0, 236, 116, 84),
]

const by_hour = [
  stop(6.0, 22, 30, 62),
  stop(7.5, 232, 184, 160),
  stop(9.0, 216, 228, 234),
  stop(15.0, 208, 226, 238),
  stop(16.5, 226, 150, 116),
  stop(18.0, 22, 30, 62),
]

pub fn of_temperature(degrees: F64) -> Color { blend(by_degrees, degrees) }

pub fn of_sky(hour: F64) -> Color { blend(by_hour, hour) }

fn blend(stops: [Stop], at: F64) -> Color {
  next = stops.find_where(stop => at < stop.at) else return stops[stops.size - 1].color
  if next == 0 { return stops[0].color }
  (from, to) = (stops[next - 1], stops[next])
  share = (at - from.at) / (to.at - from.at)
  Color {
    red: mix(from.color.red, to.color.red, share),
    green: mix(from.color.green, to.color.green, share),
    blue: mix(from.color.blue, to.color.blue, share),
  }
}

fn mix(from: Int, to: Int, share: F64) -> Int {
  from + (F64(to - from) * share).round().to_int_clamped(-255, 255)
}

expect of_temperature(-9.0) == Color { red: 112, green: 152, blue: 208 }
expect of_temperature(14.0) == Color { red: 241, green: 222, blue: 179 }
expect of_sky(23.0) == of_sky(2.0)
