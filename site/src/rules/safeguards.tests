import ./hall { InHand, Weather }
import ./helpers { heating_of, party_hall, span }
import ./outlook { look_ahead }

// The party is from 14:00 to 16:00, and wants 16°.
fn allows(hall: Hall, before: Str, after: Str) -> Bool {
  outlooks = [before, after].map(text => look_ahead(hall, heating_of([(:saturday, span(text))])))
  is_safe(hall, outlooks[0], outlooks[1])
}

test "a warm booking can be cooled as far as its degrees in hand, and no further" {
  (in_hand, latest, too_late): (InHand, Str, Str) = each(
    (:nothing, "10:25-16:00", "10:30-16:00"),
    (:half, "09:50-16:00", "09:55-16:00"),
    (:two, "08:00-16:00", "08:05-16:00"),
  )
  hall = Hall { ..party_hall(), in_hand }
  expect allows(hall, "06:00-20:00", latest) and not allows(hall, "06:00-20:00", too_late)
}

test "a cold booking can stay cold, but can't get colder" {
  expect allows(party_hall(), "13:00-20:00", "13:00-16:00")
  expect not allows(party_hall(), "13:00-20:00", "13:05-20:00")
}

test "the heat stays on during a booking, however warm that is" {
  hall = Hall { ..party_hall(), weather: Weather { night: 18, day: 18 } }
  expect allows(hall, "06:00-20:00", "14:00-16:00") and allows(hall, "06:00-15:00", "14:00-15:00")
  expect not allows(hall, "06:00-20:00", each("14:05-16:00", "14:00-15:55"))
}

test "the heat stays on throughout a locked clip" {
  hall = Hall { ..party_hall(), locked: heating_of([(:saturday, span("17:00-18:00"))]) }
  expect allows(hall, "06:00-20:00", "06:00-18:00")
  expect not allows(hall, "06:00-20:00", "06:00-17:55")
}

test "a booking in another room counts too" {
  var hall = party_hall()
  hall.rooms.push(copy hall.rooms[0])
  hall.rooms[1].bookings[0].wanted = 17.5
  expect allows(hall, "06:00-20:00", "08:00-16:00")
  expect not allows(hall, "06:00-20:00", "08:05-16:00")
}
