import ./draft { draft }
import ./fuel { Fuel }
import ./hall { Booking, Room, Weather }
import ./heat { Degrees, Walls }
import ./helpers { hall_with, heating_of, span }
import ./warm_ups { WarmUp }

test "the timer's cost and cold bookings are its own, and not the clips'" {
  early = Booking { name: "Early", day: :monday, span: span("09:00-10:00"), wanted: 6.0 }
  var hall = hall_with([early, Booking { ..early, name: "Unheated", day: :thursday }])
  (hall.weather, hall.fuel) = (Weather { night: 0, day: 0 }, Fuel { price: 10.0, efficiency: 100 })
  hall.timer.capacity = 2

  // The clips take 2 hours at £1.80. The timer heats both of their days from 07:00 to 10:00.
  clips = heating_of([(:monday, span("09:00-10:00")), (:tuesday, span("07:00-08:00"))])
  proposal = Proposal(hall, clips)
  expect proposal.by_clips.pence == 360 and proposal.by_timer.pence == 1080
  expect proposal.by_clips.cold.map(entry => entry.booking.name) == ["Early", "Unheated"]
  expect proposal.by_timer.cold.map(entry => entry.booking.name) == ["Unheated"]
}

test "a locked clip is heated, even if it's left out of the clips" {
  hall = Hall { ..hall_with([]), locked: heating_of([(:friday, span("03:00-04:00"))]) }
  expect Proposal(hall, heating_of([(:friday, span("04:00-05:00"))])).by_timer.heating
    == heating_of([(:friday, span("03:00-05:00"))])
}

// The proofs don't rule out a panic while forecasting, so this tries the limits of every form.
test "the most extreme halls that can be entered have an answer" {
  set_time_limit(120s)
  quickest = WarmUp { outside: -30.0, from: -30.0, to: 40.0, minutes: 10 }
  slowest = WarmUp { outside: 40.0, from: -30.0, to: -29.9, minutes: 720 }
  leakiest = WarmUp { outside: -30.0, from: 39.9, to: 40.0, minutes: 720 }
  seen: List<WarmUp> = each([quickest], [slowest], [leakiest], [quickest, slowest, leakiest])
  var hall = hall_with([
    Booking { name: "First", day: :monday, span: span("00:00-00:05"), wanted: 30.0 },
    Booking { name: "Last", day: :sunday, span: span("00:00-00:00"), wanted: 5.0 },
  ])
  hall.rooms = Walls.all.map(walls => {
    Room { ..hall.rooms[0], radiators: 500.0, thermostat: 30.0, walls, warm_ups: seen }
  })

  (night, day) = each((-15, -15), (-15, 20), (20, 20))
  (hall.weather, hall.fuel) = (Weather { night, day }, Fuel { price: 200.0, efficiency: 30 })
  outlook = Proposal(hall, draft(hall)).by_timer
  for week in outlook.forecasts {
    expect week.air.all(air => Degrees.units(10 * night) <= air <= 30.0)
    expect week.wall.all(wall => Degrees.units(10 * night) <= wall <= 30.0)
    expect 0.0 < week.heat_kwh <= 500.0 * F64(outlook.heating.minutes()) / 60.0 + 1e-6
  }
}
