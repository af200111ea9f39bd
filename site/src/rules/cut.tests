import ./example
import ./hall { Booking, InHand }
import ./helpers { party_hall, read_clips, span }
import ./timer { Timer }
import ./week { Day }

fn booking(day: Day, times: Str, wanted: hall.Comfort) -> Booking {
  Booking { name: "Club", day, span: span(times), wanted }
}

// Cuts a hall that costs this much, and expects that a second cut finds nothing.
fn cut_from(pence: Int, hall: Hall) -> Proposal {
  cut = cut_waste(hall) else panic("there should be something to cut")
  expect cut.pence_before == pence and cut_waste(cut.hall) is none
  Proposal(cut.hall, clips_of(cut.hall))
}

test "a long clip is cut to what the party needs, with its degrees in hand" {
  (in_hand, heated, pence): (InHand, Str, Int) =
    each((:half, "09:45-16:00", 1029), (:nothing, "10:15-16:00", 947), (:two, "08:00-16:00", 1318))
  after = cut_from(2107, Hall {
    ..party_hall(),
    in_hand,
    clips: read_clips([(:saturday, "06:00-20:00")]),
  })

  expect after.by_timer.heating == read_clips([(:saturday, heated)])
    and after.by_timer.pence == pence
}

test "a cold booking gets no colder" {
  after = cut_from(1153, Hall { ..party_hall(), clips: read_clips([(:saturday, "13:00-20:00")]) })
  expect after.clips == read_clips([(:saturday, "13:00-16:00")]) and after.by_timer.pence == 494
  expect after.by_timer.cold.map(entry => entry.chill.at_start) == [11.5]
}

test "a clip that's for no booking goes, unless it's locked" {
  after = cut_from(2430, Hall {
    ..party_hall(),
    clips: read_clips([(:thursday, "03:00-04:00"), (:saturday, "06:00-20:00")]),
    locked: read_clips([(:wednesday, "03:00-04:00")]),
  })

  expect after.by_timer.heating
    == read_clips([(:wednesday, "03:00-04:00"), (:saturday, "09:45-16:00")])
  expect after.by_timer.pence == 1194 and after.clips.on(:thursday).spans.is_empty()
}

expect cut_waste(party_hall()) is none
expect cut_waste(example.empty_hall()) is none

test "one clip over two bookings is parted" {
  var hall = Hall { ..party_hall(), clips: read_clips([(:saturday, "00:00-23:00")]) }
  hall.rooms[0].bookings = [
    booking(:saturday, "09:00-10:00", 14.0), booking(:saturday, "20:00-22:00", 14.0),
  ]
  hall.timer.capacity = 4
  after = cut_from(3036, hall)
  expect after.by_timer.heating
    == read_clips([(:saturday, "06:00-10:00"), (:saturday, "18:45-22:00")])
  expect after.by_timer.pence == 1194
}

test "a trim that would regroup the days leaves nobody cold" {
  var hall = Hall { ..party_hall(), timer: Timer { capacity: 4, step: :hour, blocks: :any_days } }
  hall.rooms[0].bookings = [
    booking(:monday, "09:00-11:00", 14.0),
    booking(:wednesday, "16:00-18:00", 14.0),
    booking(:sunday, "14:00-16:00", 16.0),
  ]
  after = cut_from(3736, hall)
  expect after.by_timer.pence <= 3414 and after.by_timer.cold.is_empty()

  // Two of Sunday's extra hours keep it with Wednesday, so Wednesday's five needn't be a clip.
  expect after.clips
    == read_clips([(:monday, "08:00-11:00"), (:wednesday, "14:05-18:00"), (:sunday, "09:55-18:00")])
}

test "the example's toddlers are no colder, and nobody joins them" {
  after = cut_from(7447, example.village_hall)
  expect after.by_timer.pence <= 7334
  expect after.by_timer.cold.all(entry => {
    entry.booking.name == "Toddler group" and entry.chill.at_start >= 17.9
  })
}

test "the example's drafted clips are cut on a timer of six switch times" {
  var hall = Hall { ..example.village_hall, clips: none }
  hall.timer.capacity = 6
  after = cut_from(8380, hall)
  expect after.by_timer.pence <= 7966 and after.by_timer.cold.is_empty()
}

test "heat that runs until midnight is cut back, where the draft would cost more" {
  var hall = Hall { ..party_hall(), clips: read_clips([(:saturday, "14:00-00:00")]) }
  hall.rooms[0].bookings.push(booking(:saturday, "05:00-05:05", 20.0))
  expect cut_waste(hall)?.hall.clips == read_clips([(:saturday, "14:00-16:00")])
}

test "free heat has nothing to cut" {
  var hall = Hall { ..party_hall(), clips: read_clips([(:saturday, "06:00-20:00")]) }
  hall.fuel.price = 0.0
  expect cut_waste(hall) is none
}
