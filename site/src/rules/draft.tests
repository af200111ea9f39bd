import ./helpers { hall_with, heating_of, span }
import ./outlook { look_ahead }
import ./squeeze { propose }
import ./timer { Timer }

const choir = Booking { name: "Choir", day: :thursday, span: span("19:30-21:30"), wanted: 16.0 }

test "a clip starts just in time to have half a degree to spare" {
  hall = hall_with([choir])
  clips = draft(hall)
  [clip] = clips.on(:thursday).spans else panic("there should be one clip")
  expect clips.minutes() == clip.minutes() and clip.end == choir.span.end

  fussy = hall_with([Booking { ..choir, wanted: 16.5 }])
  expect look_ahead(fussy, clips).cold.is_empty()
  later = heating_of([(:thursday, Span { ..clip, start: clip.start + 5 })])
  expect look_ahead(fussy, later).cold.size == 1
}

test "an early booking on Monday is warmed from Sunday night" {
  hall = hall_with([Booking { ..choir, day: :monday, span: span("00:30-02:00") }])
  clips = draft(hall)
  expect clips.on(:monday).spans == [span("00:00-02:00")]
  expect clips.on(:sunday).spans.map(clip => clip.end) == [1440]
  expect look_ahead(hall, clips).cold.is_empty()
}

test "a booking that wants more than the thermostat gives is heated to the thermostat" {
  hot = Booking { ..choir, wanted: 25.0 }
  hall = hall_with([hot])
  expect draft(hall) == draft(hall_with([Booking { ..choir, wanted: 20.0 }]))
  expect remedy(draft(hall), hot, hall.rooms[0], hall.weather) == :raise_thermostat
}

test "heating longer is only suggested if it would work" {
  hall = hall_with([choir])
  expect remedy(Heating {}, choir, hall.rooms[0], hall.weather) == :heat_longer
  expect remedy(Heating {}, choir, hall.rooms[0], Weather { night: -15, day: -15 }) == :out_of_reach
}

test "a booking that can be warmed is warm on any timer" (
  bookings: List<Booking>,
  weather: Weather,
  timer: Timer,
) {
  set_time_limit(120s)
  hall = Hall { ..hall_with(bookings[..min(bookings.size, 8)].map(it => it)), weather, timer }
  program = propose(draft(hall), timer)
  for entry in look_ahead(hall, program.heating()).cold {
    expect remedy(Heating {}, entry.booking, hall.rooms[0], weather) != :heat_longer
  }
}
