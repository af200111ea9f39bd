// What a week of heating would come to: the temperatures, the bill, and who would be cold.
import ./cold { ColdBooking, find_cold, lists_just_the_cold }
import ./forecast { Forecast, forecast }
import ./hall { Hall, Place }
import ./schedule { Heating }
import ./squeeze { propose }
import ./timer { Capacity, Timer }
import ./warm_ups

pub data Outlook {
  heating: Heating,
  forecasts: List<Forecast>,
  cold: List<ColdBooking>,
  fuel_kwh: F64,
  pence: Int,
}

// All of an outlook comes from this hall and this heating.
pub spec fn follows_from(outlook: Outlook, hall: Hall, heating: Heating) -> Bool {
  // Each room has its own forecast, from its own warm-ups and the hall's weather.
  has_forecasts = outlook.forecasts.size == hall.rooms.size and every at, room in hall.rooms {
    model = warm_ups.fit(room.warm_ups, room.walls)
    identical(outlook.forecasts[at], forecast(room, model, hall.weather, heating))
  }

  // The bill is for every room's heat and for what the boiler wastes, to the nearest penny.
  fuel_kwh = outlook.forecasts.sum(week => week.heat_kwh) * 100.0 / F64(hall.fuel.efficiency)
  hundredths = F64(hall.fuel.price.units) / 100.0
  is_billed = identical(outlook.fuel_kwh, fuel_kwh)
    and (fuel_kwh * hundredths / 100.0).round().to_int() == outlook.pence

  outlook.heating == heating
    and has_forecasts
    and is_billed
    and lists_just_the_cold(outlook.cold, hall.rooms, outlook.forecasts)
}

pub fn look_ahead(hall: Hall, heating: Heating) -> Outlook {
  claim follows_from(result, hall, heating)

  outlook_of(hall, heating, hall.rooms.map(room => {
    forecast(room, room.model(), hall.weather, heating)
  }))
}

// A search makes the forecasts itself, so that it needn't fit the rooms' models each time.
pub fn outlook_of(hall: Hall, heating: Heating, take forecasts: List<Forecast>) -> Outlook {
  fuel_kwh = forecasts.sum(week => week.heat_kwh) * 100.0 / F64(hall.fuel.efficiency)
  cold = find_cold(hall.rooms, forecasts)
  Outlook { heating, forecasts, cold, fuel_kwh, pence: hall.fuel.cost(fuel_kwh) }
}

pub fn Outlook.is_cold(self, place: Place) -> Bool { @cold.any(entry => entry.place == place) }

pub fn pounds_text(pence: Int) -> Text {
  require pence >= 0

  "£{(pence / 100).with_commas()}.{(pence % 100).zero_pad(2)}"
}

// What the week would cost on a timer that's like this hall's, but holds this many switch times.
pub fn cost_with(hall: Hall, clips: Heating, capacity: Capacity) -> Int {
  look_ahead(hall, propose(clips, Timer { ..hall.timer, capacity }).heating()).pence
}
