// Ties the settings that the page proposes to the cost and the cold bookings that it shows.
import ./forecast { forecast }
import ./hall { Hall, Place }
import ./outlook { Outlook, follows_from, look_ahead }
import ./schedule { Heating }
import ./squeeze { propose, serves }
import ./timer { Program, obeys }
import ./week { Minute }

// Other files can't change one part of this, so the parts can't get out of step. `clips` has them
// all, locked or not.
pub type Proposal {
  pub readonly hall: Hall,
  pub readonly clips: Heating,
  pub readonly program: Program,
  pub readonly by_clips: Outlook,
  pub readonly by_timer: Outlook,
}
  // The program is the one that's proposed for this hall's timer, and it covers these clips.
  claim @program == propose(@clips, @hall.timer)
  claim @program.timer == @hall.timer and serves(@by_timer.heating, @clips)

  // The timer is on throughout every locked clip.
  claim serves(@by_timer.heating, @hall.locked)

  // `by_timer` is heated as a timer with the program's settings would heat it.
  claim obeys(@by_timer.heating, @program.groups)

  claim @by_timer.heating == @program.heating()
    and follows_from(@by_timer, @hall, @by_timer.heating)
  claim follows_from(@by_clips, @hall, @clips)

// The hall's locked clips are added here, so that no caller can get a program that leaves one out.
// The page relies on that, and asks for just the unlocked clips.
pub fn Proposal.new(hall: Hall, asked: Heating) -> Proposal {
  claim result.hall == hall and result.clips == asked.plus(hall.locked)

  clips = asked.plus(hall.locked)
  program = propose(clips, hall.timer)
  by_timer = look_ahead(hall, program.heating())
  Proposal { hall, clips, program, by_clips: look_ahead(hall, clips), by_timer }
}

// With this heating, the booking's room is below what it wants at one of its minutes.
spec fn leaves_cold(heating: Heating, hall: Hall, place: Place, minute: Minute) -> Bool {
  room = hall.rooms.get(place.room) else return false
  booking = room.bookings.get(place.booking) else return false
  air = forecast(room, room.model(), hall.weather, heating).air
  booking.span.start <= minute <= booking.span.end
    and air[(Int(booking.day) * 1440 + minute) / 5] < booking.wanted
}

// Nobody who'd be cold is marked as warm, and nobody who'd be warm is marked as cold.
pub proof fn marks_just_the_cold(proposal: Proposal, place: Place) {
  claim proposal.by_timer.is_cold(place) == any minute: Minute {
    leaves_cold(proposal.by_timer.heating, proposal.hall, place, minute)
  }

  // The minute to show is that of the reading that dips.
  if proposal.by_timer.cold.first_where(entry => entry.place == place) is some(entry) {
    (booking, air) = (entry.booking, proposal.by_timer.forecasts[place.room].air)
    prove every tick in booking.span.start / 5..=booking.span.end / 5 {
      if air[Int(booking.day) * 288 + tick] < booking.wanted {
        leaves_cold(proposal.by_timer.heating, proposal.hall, place, 5 * tick)
      }
    }
  }
}
