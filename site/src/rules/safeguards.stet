// What a cut may never take away, comparing the card before it with the card after.
import ./cold { dips, lists_just_the_cold }
import ./forecast { Readings }
import ./hall { Booking, Hall }
import ./heat { Degrees }
import ./outlook { Outlook }
import ./schedule { Heating }
import ./squeeze { serves }
import ./week { Day, tick_at }

// At each of the booking's readings the room is as warm as it was, or else still has what the
// booking wants and the degrees in hand.
spec fn is_no_colder(
  booking: Booking,
  in_hand: Degrees,
  before: Readings,
  after: Readings,
) -> Bool {
  midnight = Int(booking.day) * 288
  every tick in midnight + booking.span.start / 5..=midnight + booking.span.end / 5 {
    after[tick] >= before[tick] or after[tick].units >= booking.wanted.units + in_hand.units
  }
}

// Wherever the timer was on during the booking, it still is.
spec fn is_still_on(booking: Booking, before: Heating, after: Heating) -> Bool {
  every minute in booking.span.start..booking.span.end {
    if before.on(booking.day).is_on(minute) { after.on(booking.day).is_on(minute) }
  }
}

pub spec fn does_no_harm(hall: Hall, before: Outlook, after: Outlook) -> Bool {
  serves(after.heating, hall.locked) and every at, room in hall.rooms {
    every booking in room.bookings {
      is_still_on(booking, before.heating, after.heating)
        and is_no_colder(
          booking,
          hall.in_hand.degrees,
          before.forecasts[at].air,
          after.forecasts[at].air,
        )
    }
  }
}

// Whoever is on the cold list afterward was on it before.
pub spec fn chills_nobody(before: Outlook, after: Outlook) -> Bool {
  every entry in after.cold {
    any earlier in before.cold { earlier.place == entry.place }
  }
}

pub proof fn warm_stays_warm(hall: Hall, before: Outlook, after: Outlook) {
  require before.forecasts.size == hall.rooms.size and after.forecasts.size == hall.rooms.size
  require lists_just_the_cold(before.cold, hall.rooms, before.forecasts)
  require lists_just_the_cold(after.cold, hall.rooms, after.forecasts)
  require does_no_harm(hall, before, after)
  claim chills_nobody(before, after)

  prove every entry in after.cold { dips(entry.booking, before.forecasts[entry.place.room].air) }
}

pub fn is_safe(hall: Hall, before: Outlook, after: Outlook) -> Bool {
  require before.forecasts.size == hall.rooms.size and after.forecasts.size == hall.rooms.size
  claim if result { does_no_harm(hall, before, after) }

  if not keeps_heat_on(hall, before.heating, after.heating) { return false }
  for at, room in hall.rooms {
    (was, air) = (before.forecasts[at].air, after.forecasts[at].air)
    if not room.bookings.all(booking => keeps_warm(booking, hall.in_hand.degrees, was, air)) {
      return false
    }
  }

  true
}

// This part needs no forecast, so a search can ask it first.
pub fn keeps_heat_on(hall: Hall, before: Heating, after: Heating) -> Bool {
  claim if result { serves(after, hall.locked) }
  claim if result {
    every room in hall.rooms {
      every booking in room.bookings { is_still_on(booking, before, after) }
    }
  }

  lost = before.without(after)
  Day.all.all(day => {
    hall.locked.on(day).spans.all(clip => after.on(day).covers(clip))
      and not lost.on(day).spans.any(span => hall.is_booked(day, span))
  })
}

fn keeps_warm(booking: Booking, in_hand: Degrees, before: Readings, after: Readings) -> Bool {
  claim result == is_no_colder(booking, in_hand, before, after)

  for tick in tick_at(booking.day, booking.span.start)..=tick_at(booking.day, booking.span.end) {
    if after[tick] < min(before[tick], booking.wanted + in_hand) { return false }
  }

  true
}
