import ./helpers { span }
import ./week { week_ticks }

const choir = Booking { name: "Choir", day: :tuesday, span: span("19:00-21:00"), wanted: 18.0 }

// The room is at 18° all week, but for one reading on Tuesday.
fn with_dip_at(minute: week.Minute) -> Readings {
  List.filled_by(week_ticks + 1, tick => if tick == tick_at(:tuesday, minute) {
    17.9
  } else {
    18.0
  })
}

test "a dip counts from a booking's first moment to its last" {
  expect chill_of(choir, with_dip_at(1135)) is none and chill_of(choir, with_dip_at(1265)) is none
  expect chill_of(choir, with_dip_at(1140)) == Chill { at_start: 17.9, lowest: 17.9, minutes: 5 }
  expect chill_of(choir, with_dip_at(1200)) == Chill { at_start: 18.0, lowest: 17.9, minutes: 5 }
  expect chill_of(choir, with_dip_at(1260)) is not none
}

test "each booking is judged by its own room, and the list is in the order of the week" {
  warm = Forecast { air: with_dip_at(0), wall: with_dip_at(0), heat_kwh: 0.0 }
  draughty = Forecast { ..warm, air: with_dip_at(1200) }
  yoga = Booking { name: "Yoga", day: :monday, span: span("09:00-10:00"), wanted: 20.0 }
  hall = Room { name: "Hall", radiators: 9.0, thermostat: 20.0, walls: :stone, bookings: [choir] }
  annexe = Room { ..hall, bookings: [choir, yoga] }

  cold = find_cold([hall, annexe], [warm, draughty])
  expect cold.map(entry => (entry.place.room, entry.booking.name, entry.chill.minutes))
    == [(1, "Yoga", 60), (1, "Choir", 5)]
}

test "two bookings that are alike are each listed once" {
  draughty = Forecast { air: with_dip_at(1200), wall: with_dip_at(0), heat_kwh: 0.0 }
  hall = Room {
    name: "Hall",
    radiators: 9.0,
    thermostat: 20.0,
    walls: :stone,
    bookings: [choir, choir],
  }

  expect find_cold([hall, hall], [draughty, draughty])
      .map(entry => (entry.place.room, entry.place.booking))
    == [(0, 0), (0, 1), (1, 0), (1, 1)]
}

test "a booking that ends the week is judged by the week's last reading" {
  late = Booking { ..choir, day: :sunday, span: span("23:00-00:00") }
  var air = with_dip_at(0)
  air[week_ticks] = 17.0
  expect chill_of(late, air) == Chill { at_start: 18.0, lowest: 17.0, minutes: 5 }
}
