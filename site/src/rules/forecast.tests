import ./helpers { heating_of, span }

const room = Room { name: "Hall", radiators: 10.0, thermostat: 20.0, walls: :stone }
const model = Model { lift: 12.0, soak: 1.0, walls: :stone }
const freezing = Weather { night: 0, day: 0 }

test "the outdoors is coldest at three in the morning, and warmest at three in the afternoon" {
  weather = Weather { night: -2, day: 8 }
  expect [180, 540, 900].map(minute => round_down(outside(weather, tick_at(:friday, minute))))
    == [-2.0, 3.0, 8.0]
}

test "an unheated room stays at the outdoor temperature, and uses nothing" {
  week = forecast(room, model, Weather { night: 4, day: 4 }, Heating {})
  expect week.air.all(air => air == 4.0) and week.heat_kwh == 0.0
}

test "radiators that never reach the thermostat run for the whole clip" {
  week = forecast(room, model, freezing, heating_of([(:thursday, span("09:00-11:00"))]))
  expect week.heat_kwh.is_near(20.0, 1e-6)

  // They add a degree in the first five minutes, and the air cools as soon as they stop.
  start = tick_at(:thursday, 540)
  expect week.air[start] == 0.0 and week.air[start + 1] == 1.0
  expect week.air.max() == week.air[start + 24] and week.air[start + 25] < week.air[start + 24]
}

test "a room that's held at its thermostat uses just what it loses" {
  week = forecast(room, model, freezing, heating_of(Day.all.map(day => (day, span("00:00-00:00")))))
  expect week.air.all(air => air == 20.0)

  // It loses 20 × (0.3 / 1.3 + 0.2) degrees an hour, of the 12 that 10 kW can add.
  expect week.heat_kwh.is_near(20.0 * (0.3 / 1.3 + 0.2) / 12.0 * 10.0 * 168.0, 0.01)
}

test "Sunday night's heat is still there on Monday" {
  week = forecast(room, model, freezing, heating_of([(:sunday, span("18:00-00:00"))]))
  expect week.air[0] > 12.0 and week.air[0] == week.air[week_ticks]
}

test "more heating never makes a room colder" (
  clips: List<(Day, week.Span)>,
  extra: (Day, week.Span),
  weather: Weather,
) {
  less = forecast(room, model, weather, heating_of(clips))
  more = forecast(room, model, weather, heating_of(clips + [extra]))
  for tick in 0..=week_ticks { expect less.air[tick] <= more.air[tick] }
}
