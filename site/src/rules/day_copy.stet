// Copies one day's clips to other days.
import ./draft { clips_of }
import ./hall { Hall }
import ./schedule { Heating }
import ./week { Day }

// Returns none if the copy would leave every clip as it is.
pub fn copy_day(hall: Hall, from: Day, ticked: [Day]) -> Hall? {
  spec was = clips_of(hall)

  // A ticked day has the copied clips and its own locked ones, and no others. Just the copies of
  // locked clips are newly locked.
  claim every day in ticked {
    after = result else hall
    every minute: Int {
      is_kept = hall.locked.on(day).is_on(minute)
      clips_of(after).on(day).is_on(minute) == (is_kept or was.on(from).is_on(minute))
        and after.locked.on(day).is_on(minute) == (is_kept or hall.locked.on(from).is_on(minute))
    }
  }

  // The day that's copied and those that aren't ticked are left alone, even if the clips were
  // following the bookings.
  claim every day: Day {
    after = result else hall
    if day == from or not ticked.has(day) {
      every minute: Int {
        clips_of(after).on(day).is_on(minute) == was.on(day).is_on(minute)
          and after.locked.on(day).is_on(minute) == hall.locked.on(day).is_on(minute)
      }
    }
  }

  // No day loses any of a locked clip, as the pipes would their hour.
  claim every day: Day {
    every minute: Int {
      if hall.locked.on(day).is_on(minute) { (result else hall).locked.on(day).is_on(minute) }
    }
  }

  // Some clip or lock changes, the clips stop following the bookings, and the rest is as it was.
  claim if result is some(after) {
    (clips_of(after) != was or after.locked != hall.locked)
      and after.clips is not none
      and after == Hall { ..hall, clips: after.clips, locked: after.locked }
  }

  shown = clips_of(hall)
  locked = hall.locked.plus(repeat_day(hall.locked, from, ticked))
  changed = Hall { ..hall, clips: repeat_day(shown, from, ticked), locked }
  if clips_of(changed) == shown and locked == hall.locked { none } else { changed }
}

fn repeat_day(heating: Heating, from: Day, ticked: [Day]) -> Heating {
  claim every day: Day {
    result.on(day) == heating.on(if ticked.has(day) { from } else { day })
  }

  var repeated = copy heating
  for day in ticked { repeated.on(day) = heating.on(from) }
  repeated
}
