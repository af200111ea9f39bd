import ./draft { draft }
import ./helpers { heating_of, span, varied_hall }
import ./warm_ups

const room = Room { name: "Hall", radiators: 10.0, thermostat: 20.0, walls: :stone }
const model = Model { lift: 12.0, soak: 1.0, walls: :stone }
const freezing = Weather { night: 0, day: 0 }

test "the outdoors is coldest at three in the morning, and warmest at three in the afternoon" {
  weather = Weather { night: -2, day: 8 }
  expect [180, 540, 900].map(minute => round_down(outside(weather, tick_at(:friday, minute))))
    == [-2.0, 3.0, 8.0]
}

test "an unheated room stays at the outdoor temperature, and uses nothing" {
  week = forecast(room, model, Weather { night: 4, day: 4 }, Heating {})
  expect week.air.all(air => air == 4.0) and week.heat_kwh == 0.0
}

test "radiators that never reach the thermostat run for the whole clip" {
  week = forecast(room, model, freezing, heating_of([(:thursday, span("09:00-11:00"))]))
  expect week.heat_kwh.is_near(20.0, 1e-6)

  // They add a degree in the first five minutes, and the air cools as soon as they stop.
  start = tick_at(:thursday, 540)
  expect week.air[start] == 0.0 and week.air[start + 1] == 1.0
  expect week.air.max() == week.air[start + 24] and week.air[start + 25] < week.air[start + 24]
}

test "a room that's held at its thermostat uses just what it loses" {
  week = forecast(room, model, freezing, heating_of(Day.all.map(day => (day, span("00:00-00:00")))))
  expect week.air.all(air => air == 20.0)

  // It loses 20 × (0.3 / 1.3 + 0.2) degrees an hour, of the 12 that 10 kW can add.
  expect week.heat_kwh.is_near(20.0 * (0.3 / 1.3 + 0.2) / 12.0 * 10.0 * 168.0, 0.01)
}

test "Sunday night's heat is still there on Monday" {
  week = forecast(room, model, freezing, heating_of([(:sunday, span("18:00-00:00"))]))
  expect week.air[0] > 12.0 and week.air[0] == week.air[week_ticks]
}

test "more heating never makes a room colder" (
  clips: List<(Day, week.Span)>,
  extra: (Day, week.Span),
  weather: Weather,
) {
  less = forecast(room, model, weather, heating_of(clips))
  more = forecast(room, model, weather, heating_of(clips + [extra]))
  for tick in 0..=week_ticks { expect less.air[tick] <= more.air[tick] }
}

data PlainWeek { air: List<F64>, wall: List<F64>, heat_kwh: F64 }

// Follows a room from one temperature through some weeks, and keeps the last. It has the model's
// equations and its typical values written out again, and asks the spans themselves when the
// heating is on.
fn plain_week(of: Room, weather: Weather, heating: Heating, weeks: Int, start: F64) -> PlainWeek {
  fitted = of.model()
  (mass, leak) = match of.walls {
    :stone => (12.0, 0.025)
    :brick => (8.0, 0.03)
    :timber => (3.0, 0.07)
  }

  (middle, swing) = (F64(weather.day + weather.night) / 2.0, F64(weather.day - weather.night) / 2.0)
  var air = start, wall = start, kept = PlainWeek { air: [], wall: [], heat_kwh: 0.0 }
  for _ in 0..weeks {
    kept = PlainWeek { air: [air], wall: [wall], heat_kwh: 0.0 }
    for today in heating.days {
      for minute in 0..1440 by 5 {
        outdoors = middle + swing * (tau * F64(minute - 900) / 1440.0).cos()
        soaked = fitted.soak * (air - wall) / 12.0
        air -= soaked + 0.2 * (air - outdoors) / 12.0
        wall += soaked / mass - leak * (wall - outdoors) / 12.0
        if today.spans.any(on => on.start <= minute < on.end) {
          added = (F64(of.thermostat.units) / 10.0 - air).clamp(0.0, fitted.lift / 12.0)
          air += added
          kept.heat_kwh += added / fitted.lift * F64(of.radiators.units) / 10.0
        }

        kept.air.push(air)
        kept.wall.push(wall)
      }
    }
  }

  kept
}

// Whether each reading is at or below the model's, by no more than this.
fn is_just_below(readings: Readings, exact: [F64], allowance: F64) -> Bool {
  List
    .filled_by(readings.size, tick => exact[tick] - F64(readings[tick].units) / 10.0)
    .all(shortfall => -1e-6 <= shortfall <= allowance)
}

test "the readings are a plain model's, rounded down to a tenth of a degree" {
  hall = varied_hall(each(0..20))
  clips = draft(hall)
  for tried in hall.rooms {
    found = forecast(tried, tried.model(), hall.weather, clips)
    plain = plain_week(tried, hall.weather, clips, 2, F64(hall.weather.night))
    expect is_just_below(found.air, plain.air, 0.1) and is_just_below(found.wall, plain.wall, 0.1)
    expect found.heat_kwh.is_near(plain.heat_kwh, 1e-6)
  }
}

// A forecast that erred on the warm side would leave a cold booking off the list.
test "the forecast is never warmer than a week that has been repeated all winter" {
  hall = varied_hall(each(0..20))
  clips = draft(hall)
  for tried in hall.rooms {
    found = forecast(tried, tried.model(), hall.weather, clips)
    expect is_just_below(found.air, plain_week(tried, hall.weather, clips, 12, 30.0).air, 0.2)
  }
}

test "more heating never makes a room colder, whatever its walls and its warm-ups" (
  tried: Room,
  clips: List<(Day, week.Span)>,
  extra: (Day, week.Span),
  weather: Weather,
) {
  set_time_limit(120s)
  fitted = warm_ups.fit(tried.warm_ups[..min(tried.warm_ups.size, 4)], tried.walls)
  less = forecast(tried, fitted, weather, heating_of(clips))
  more = forecast(tried, fitted, weather, heating_of(clips + [extra]))
  for tick in 0..=week_ticks {
    expect Degrees.units(10 * weather.night) <= less.air[tick] <= more.air[tick]
    expect more.air[tick] <= max(tried.thermostat, Degrees.units(10 * weather.day))
  }
}
