import ./hall { InHand }
import ./heat { Degrees }
import ./helpers { hall_with, heating_of, party_hall, span, varied_hall }
import ./outlook { look_ahead }
import ./proposal { Proposal }

const choir = Booking { name: "Choir", day: :thursday, span: span("19:30-21:30"), wanted: 16.0 }

test "a lone booking's clip starts just in time to have half a degree to spare" {
  hall = hall_with([choir])
  clips = draft(hall)
  [clip] = clips.on(:thursday).spans else panic("there should be one clip")
  expect clips.minutes() == clip.minutes() and clip.end == choir.span.end

  fussy = hall_with([Booking { ..choir, wanted: 16.5 }])
  expect look_ahead(fussy, clips).cold.is_empty()
  later = heating_of([(:thursday, Span { ..clip, start: clip.start + 5 })])
  expect look_ahead(fussy, later).cold.size == 1
}

test "an early booking on Monday is warmed from Sunday night" {
  hall = hall_with([Booking { ..choir, day: :monday, span: span("00:30-02:00") }])
  clips = draft(hall)
  expect clips.on(:monday).spans == [span("00:00-02:00")]
  expect clips.on(:sunday).spans.map(clip => clip.end) == [1440]
  expect look_ahead(hall, clips).cold.is_empty()
}

test "a booking that wants more than the thermostat gives is heated to the thermostat" {
  hot = Booking { ..choir, wanted: 25.0 }
  hall = hall_with([hot])
  expect draft(hall) == draft(hall_with([Booking { ..choir, wanted: 20.0 }]))
  expect remedy(draft(hall), hot, hall.rooms[0], hall.weather, hall.timer) == :raise_thermostat
}

test "a locked clip stays in the draft, and its warmth is counted" {
  hall = Hall { ..party_hall(), locked: heating_of([(:saturday, span("06:00-09:00"))]) }
  expect draft(hall).on(:saturday).spans == [span("06:00-09:00"), span("11:55-16:00")]
}

test "heating longer is only suggested if it would work" {
  hall = hall_with([choir])
  expect remedy(Heating {}, choir, hall.rooms[0], hall.weather, hall.timer) == :heat_longer
  expect remedy(Heating {}, choir, hall.rooms[0], Weather { night: -15, day: -15 }, hall.timer)
    == :out_of_reach
}

test "a booking that can be warmed is warm on any timer" (
  bookings: List<Booking>,
  weather: Weather,
  timer: Timer,
) {
  set_time_limit(120s)
  hall = Hall { ..hall_with(bookings[..min(bookings.size, 8)].map(it => it)), weather, timer }
  program = propose(draft(hall), timer)
  for entry in look_ahead(hall, program.heating()).cold {
    expect remedy(Heating {}, entry.booking, hall.rooms[0], weather, timer) != :heat_longer
  }
}

fn minutes_into_week(day: week.Day, minute: Int) -> Int { Int(day) * 1440 + minute }

// Whether the clips are on at this many minutes into the week, which may be less than 0.
fn is_on_at(clips: Heating, minute: Int) -> Bool {
  clips.days[minute.floor_mod(7 * 1440) / 1440].is_on(minute.floor_mod(1440))
}

test "in a full week, each booking has its degrees in hand, or else has all 12 hours" {
  (in_hand, spare): (InHand, Degrees) =
    each((:nothing, 0.0), (:half, 0.5), (:one, 1.0), (:two, 2.0))
  hall = Hall { ..varied_hall(each(0..40)), in_hand }
  clips = draft(hall)
  outlook = look_ahead(hall, clips)
  for at, room in hall.rooms {
    for booking in room.bookings {
      start = minutes_into_week(booking.day, booking.span.start)
      end = start + booking.span.minutes()
      goal = min(booking.wanted + spare, room.thermostat)
      is_met = outlook.forecasts[at].air[start / 5..=end / 5].all(air => air >= goal)
      for minute in (if is_met { start } else { start - 720 })..end by 5 {
        expect is_on_at(clips, minute)
      }
    }
  }
}

test "in a full week, the clips are only on during a booking or in the 12 hours before one" {
  hall = varied_hall(each(0..40))
  clips = draft(hall)
  bookings = hall.rooms.flat_map(room => copy room.bookings)
  for minute in 0..7 * 1440 by 5 {
    if not is_on_at(clips, minute) { continue }
    expect bookings.any(booking => {
      earliest = minutes_into_week(booking.day, booking.span.start) - 720
      (minute - earliest).floor_mod(7 * 1440) < 720 + booking.span.minutes()
    })
  }
}

test "heat that's drafted for a later booking can leave an earlier one with more to spare" {
  monday = Booking { ..choir, day: :monday, span: span("09:00-11:00"), wanted: 18.0 }
  sunday = Booking { ..monday, day: :sunday, span: span("18:00-20:00") }
  starts = [hall_with([monday]), hall_with([monday, sunday])].map(hall => {
    look_ahead(hall, draft(hall)).forecasts[0].air[tick_at(:monday, 540)]
  })

  // Sunday's warmth is still in the walls, so Monday's clip takes the room up to its thermostat.
  expect starts[0] == 18.5 and starts[1] == 20.0
}

test "warming a booking up takes it off the list, and takes no heat away from the others" {
  hall = varied_hall(each(0..40))
  clips = draft(Hall { ..hall, weather: Weather { night: 12, day: 15 } })
  before = Proposal(hall, clips)
  for entry in before.by_timer.cold {
    room = hall.rooms[entry.place.room]
    if remedy(clips, entry.booking, room, hall.weather, hall.timer) != :heat_longer { continue }
    var warmer = copy clips
    warm(edit warmer, entry.booking, room, room.model(), hall)
    after = Proposal(hall, warmer)
    expect not after.by_timer.is_cold(entry.place)
    expect after.by_clips.cold.all(other => before.by_clips.is_cold(other.place))
  }
}

// The advice stands under the timer's cold list, so that's the list by which it's right or wrong.
test "heating longer is suggested just when 12 hours of it take a booking off the cold list" {
  set_time_limit(120s)

  // A hard frost and a small timer leave many bookings near the edge.
  var hall = Hall { ..varied_hall(each(0..12)), weather: Weather { night: -10, day: -4 } }
  hall.timer.capacity = each(2, 4)
  clips = draft(Hall { ..hall, weather: Weather { night: 12, day: 15 } })
  for entry in Proposal(hall, clips).by_timer.cold {
    (booking, room) = (entry.booking, hall.rooms[entry.place.room])
    if booking.wanted > room.thermostat { continue }
    start = minutes_into_week(booking.day, booking.span.start)
    var longest = copy clips
    for minute in start - 720..start + booking.span.minutes() by 5 {
      of_day = minute.floor_mod(1440)
      longest.days[minute.floor_mod(7 * 1440) / 1440].add(Span { start: of_day, end: of_day + 5 })
    }

    can_be_warm = not Proposal(hall, longest).by_timer.is_cold(entry.place)
    expect (remedy(clips, booking, room, hall.weather, hall.timer) == :heat_longer) == can_be_warm

    var warmer = copy clips
    warm(edit warmer, booking, room, room.model(), hall)
    expect Proposal(hall, warmer).by_timer.is_cold(entry.place) != can_be_warm
  }
}
