// What a week of heating would come to: the temperatures, the bill, and who would be cold.
import ./cold { ColdBooking, find_cold, lists_just_the_cold }
import ./forecast { Forecast, forecast }
import ./hall { Fuel, Hall, Place }
import ./schedule { Heating }
import ./squeeze { propose }
import ./timer { Capacity, Timer }

pub data Outlook {
  heating: Heating,
  forecasts: List<Forecast>,
  cold: List<ColdBooking>,
  fuel_kwh: F64,
  pence: Int,
}

pub fn look_ahead(hall: Hall, heating: Heating) -> Outlook {
  claim result.forecasts.size == hall.rooms.size
  claim lists_just_the_cold(result.cold, hall.rooms, result.forecasts)

  forecasts = hall.rooms.map(room => forecast(room, room.model(), hall.weather, heating))
  fuel_kwh = forecasts.sum(week => week.heat_kwh) * 100.0 / F64(hall.fuel.efficiency)
  cold = find_cold(hall.rooms, forecasts)
  Outlook { heating, forecasts, cold, fuel_kwh, pence: cost(fuel_kwh, hall.fuel) }
}

fn cost(fuel_kwh: F64, fuel: Fuel) -> Int {
  (fuel_kwh * F64(fuel.price.units) / 100.0).round().to_int() else panic("the bill isn't a number")
}

pub fn Outlook.is_cold(self, place: Place) -> Bool { @cold.any(entry => entry.place == place) }

pub fn pounds_text(pence: Int) -> Text {
  require pence >= 0

  "£{(pence / 100).with_commas()}.{(pence % 100).zero_pad(2)}"
}

// What the week would cost on a timer that's like this hall's, but holds this many switch times.
pub fn cost_with(hall: Hall, clips: Heating, capacity: Capacity) -> Int {
  look_ahead(hall, propose(clips, Timer { ..hall.timer, capacity }).heating()).pence
}
