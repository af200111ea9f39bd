// Finds the bookings that would be cold, which is the page's third rule.
import ./forecast { Forecast, Readings }
import ./hall { Booking, Place, Room }
import ./heat { Degrees }
import ./week { tick_at, tick_minutes }

// The air is below what's wanted at some time from the booking's first moment to its last.
pub spec fn dips(booking: Booking, air: Readings) -> Bool {
  midnight = Int(booking.day) * 288
  any tick in midnight + booking.span.start / 5..=midnight + booking.span.end / 5 {
    air[tick] < booking.wanted
  }
}

spec fn is_listed(cold: [ColdBooking], room: Int, booking: Int) -> Bool {
  any entry in cold { entry.place.room == room and entry.place.booking == booking }
}

// The figures that are shown beside a cold booking are those of its readings.
spec fn describes(chill: Chill, booking: Booking, air: Readings) -> Bool {
  midnight = Int(booking.day) * 288
  (first, last) = (midnight + booking.span.start / 5, midnight + booking.span.end / 5)
  is_lowest = (any tick in first..=last { air[tick] == chill.lowest })
    and every tick in first..=last { chill.lowest <= air[tick] }

  // Each cold reading stands for five minutes, up to the booking's length.
  cold_readings = air[first..=last].count(reading => reading < booking.wanted)
  minutes = min(5 * cold_readings, booking.span.end - booking.span.start)

  chill.at_start == air[first] and is_lowest and chill.minutes == minutes
}

// The entry is one of the hall's bookings, that booking does dip, and its figures are right.
spec fn is_true(entry: ColdBooking, rooms: [Room], forecasts: [Forecast]) -> Bool {
  rooms.get(entry.place.room) is some(room)
    and room.bookings.get(entry.place.booking) == entry.booking
    and dips(entry.booking, forecasts[entry.place.room].air)
    and describes(entry.chill, entry.booking, forecasts[entry.place.room].air)
}

spec fn minutes_into_week(booking: Booking) -> Int { Int(booking.day) * 1440 + booking.span.start }

// Every booking that dips is on the list once, in the order of the week, and nothing else is.
pub spec fn lists_just_the_cold(cold: [ColdBooking], rooms: [Room], forecasts: [Forecast]) -> Bool {
  is_complete = every room_at, room in rooms {
    every at, booking in room.bookings {
      if dips(booking, forecasts[room_at].air) { is_listed(cold, room_at, at) }
    }
  }

  has_no_repeats = cold.all_distinct(entry => entry.place)
  is_in_order = every at in 1..cold.size {
    minutes_into_week(cold[at - 1].booking) <= minutes_into_week(cold[at].booking)
  }

  is_complete
    and has_no_repeats
    and is_in_order
    and every entry in cold { is_true(entry, rooms, forecasts) }
}

pub data Chill { at_start: Degrees, lowest: Degrees, minutes: Int }
pub data ColdBooking { place: Place, booking: Booking, chill: Chill }

// Returns none for a booking that's warm throughout.
pub fn chill_of(booking: Booking, air: Readings) -> Chill? {
  claim (result is not none) == dips(booking, air)
  claim if result is some(chill) { describes(chill, booking, air) }

  // The figures never make a cold booking look warm, or cold for longer than it lasts.
  claim if result is some(chill) {
    chill.lowest < booking.wanted and 0 < chill.minutes <= booking.span.end - booking.span.start
  }

  during = air[tick_at(booking.day, booking.span.start)..=tick_at(booking.day, booking.span.end)]
  lowest = during.min() else panic("a booking has no readings")
  if lowest >= booking.wanted { return none }
  cold_minutes = during.count(reading => reading < booking.wanted) * tick_minutes
  Chill { at_start: during[0], lowest, minutes: min(cold_minutes, booking.span.minutes()) }
}

// Lists them in the order that they happen.
pub fn find_cold(rooms: [Room], forecasts: [Forecast]) -> List<ColdBooking> {
  require forecasts.size == rooms.size
  claim lists_just_the_cold(result, rooms, forecasts)

  var cold = List<ColdBooking>()
  for room_at, room in rooms {
    cold.append(cold_in_room(room_at, room.bookings, forecasts[room_at].air))
  }

  cold.sorted_by(entry => tick_at(entry.booking.day, entry.booking.span.start))
}

fn cold_in_room(room: Size, bookings: [Booking], air: Readings) -> List<ColdBooking> {
  claim every at, booking in bookings {
    if dips(booking, air) { is_listed(result, room, at) }
  }

  claim every entry in result {
    entry.place.room == room
      and bookings.get(entry.place.booking) == entry.booking
      and dips(entry.booking, air)
      and describes(entry.chill, entry.booking, air)
  }

  claim result.all_distinct(entry => entry.place)

  var cold = List<ColdBooking>()
  for at, booking in bookings {
    chill = chill_of(booking, air) else continue
    cold.push(ColdBooking { place: Place { room, booking: at }, booking, chill })
  }

  cold
}
