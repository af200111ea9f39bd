import ./hall { Booking, Fuel, Weather }
import ./helpers { hall_with, heating_of, span }

test "the timer's cost and cold bookings are its own, and not the clips'" {
  early = Booking { name: "Early", day: :monday, span: span("09:00-10:00"), wanted: 6.0 }
  var hall = hall_with([early, Booking { ..early, name: "Unheated", day: :thursday }])
  (hall.weather, hall.fuel) = (Weather { night: 0, day: 0 }, Fuel { price: 10.0, efficiency: 100 })
  hall.timer.capacity = 2

  // The clips take 2 hours at £1.80. The timer heats both of their days from 07:00 to 10:00.
  clips = heating_of([(:monday, span("09:00-10:00")), (:tuesday, span("07:00-08:00"))])
  proposal = Proposal(hall, clips)
  expect proposal.by_clips.pence == 360 and proposal.by_timer.pence == 1080
  expect proposal.by_clips.cold.map(entry => entry.booking.name) == ["Early", "Unheated"]
  expect proposal.by_timer.cold.map(entry => entry.booking.name) == ["Unheated"]
}
