// Works out the heating clips that the bookings need.
import ./cold { chill_of }
import ./forecast { forecast }
import ./hall { Booking, Hall, Room, Weather }
import ./heat { Model }
import ./schedule { Heating }
import ./squeeze { propose }
import ./timer { Timer }
import ./week { Span, day_minutes, tick_at, tick_minutes }

// The page never suggests heating for longer than this before a booking.
pub const longest_lead_hours = 12
const longest_lead = longest_lead_hours * 60

// All the hall's clips, locked or not. A hall's own `clips` can lack some of its locked heat, as
// when a day is copied over one that has a lock.
pub fn clips_of(hall: Hall) -> Heating { (hall.clips else draft(hall)).plus(hall.locked) }

// The locked clips stay, and their warmth is counted.
pub fn draft(hall: Hall) -> Heating {
  var clips = copy hall.locked
  var bookings = List<(Size, Booking)>()
  for at, room in hall.rooms {
    for booking in room.bookings {
      clips.on(booking.day).add(booking.span)
      bookings.push((at, booking))
    }
  }

  // Going in order lets each booking use the warmth that the earlier ones leave in the walls. A
  // clip is never shortened afterward, so heat that's added later can leave it more than it needs.
  bookings.sort_by(((_, booking)) => tick_at(booking.day, booking.span.start))
  models = hall.rooms.map(room => room.model())
  for (at, booking) in bookings { warm(edit clips, booking, hall.rooms[at], models[at], hall) }

  clips
}

// Adds the shortest clip that keeps a booking warm, or else the longest that's allowed.
pub fn warm(edit clips: Heating, booking: Booking, room: Room, model: Model, hall: Hall) {
  // No amount of heating gets past the thermostat.
  goal = Booking { ..booking, wanted: min(booking.wanted + hall.in_hand.degrees, room.thermostat) }

  // More heat never makes a room colder, so the search can go by halves.
  var shortest = 0, longest = longest_lead / tick_minutes
  while shortest < longest {
    ticks = (shortest + longest) / 2
    var tried = copy clips
    add_clip(edit tried, booking, ticks * tick_minutes)
    if is_warm(tried, goal, room, model, hall.weather) {
      longest = ticks
    } else {
      shortest = ticks + 1
    }
  }

  add_clip(edit clips, booking, shortest * tick_minutes)
}

pub type Remedy = heat_longer | raise_thermostat | out_of_reach

// What it would take to warm a booking that's cold on the program for these clips.
pub fn remedy(
  clips: Heating,
  booking: Booking,
  room: Room,
  weather: Weather,
  timer: Timer,
) -> Remedy {
  if booking.wanted > room.thermostat { return :raise_thermostat }
  var longest = copy clips
  add_clip(edit longest, booking, longest_lead)

  // The timer only adds heat, so there's no need to search for a program if the clips are enough.
  model = room.model()
  can_be_warm = is_warm(longest, booking, room, model, weather)
    or is_warm(propose(longest, timer).heating(), booking, room, model, weather)
  if can_be_warm { :heat_longer } else { :out_of_reach }
}

fn is_warm(clips: Heating, booking: Booking, room: Room, model: Model, weather: Weather) -> Bool {
  chill_of(booking, forecast(room, model, weather, clips).air) is none
}

// Heats from some minutes before a booking until its end. That may begin on the evening before.
fn add_clip(edit clips: Heating, booking: Booking, lead: Int) {
  start = booking.span.start - lead
  clips.on(booking.day).add(Span { start: max(start, 0), end: booking.span.end })
  if start < 0 {
    clips.on(booking.day.previous()).add(Span { start: day_minutes + start, end: day_minutes })
  }
}
