import ./example
import ./fuel { Fuel }
import ./hall { Room, Weather }
import ./helpers { hall_with, heating_of, span }

test "the bill is for every room's radiators, and for what the boiler wastes" {
  var hall = Hall { ..hall_with([]), weather: Weather { night: 0, day: 0 } }
  hall.fuel = Fuel { price: 7.25, efficiency: 80 }
  hall.rooms.push(Room { ..hall.rooms[0], radiators: 6.0 })

  // Neither room reaches its thermostat, so that's 24 kW for 2 hours, from 60 kWh of fuel.
  outlook = look_ahead(hall, heating_of([(:friday, span("10:00-12:00"))]))
  expect outlook.fuel_kwh.is_near(60.0, 1e-6) and outlook.pence == 435
}

test "the example has one cold booking" {
  hall = example.village_hall
  outlook = look_ahead(hall, hall.clips else panic("the example's clips are trimmed"))
  expect outlook.cold.map(entry => entry.booking.name) == ["Toddler group"]
}

expect [0, 905, 123456].map(pounds_text) == ["£0.00", "£9.05", "£1,234.56"]
