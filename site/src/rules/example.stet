// The halls that the page can start from.
import ./draft { draft }
import ./fuel { Fuel }
import ./hall { Booking, Comfort, Hall, Room, Weather }
import ./timer { Timer }
import ./warm_ups { WarmUp }
import ./week { Day }

pub fn empty_hall() -> Hall {
  Hall {
    rooms: [Room { name: "Main hall", radiators: 18.0, thermostat: 20.0, walls: :stone }],
    weather: Weather { night: 1, day: 7 },
    fuel: Fuel { price: 7.0, efficiency: 85 },
    timer: Timer { capacity: 8, step: :quarter, blocks: :any_days },
  }
}

pub const village_hall = make_village_hall()

// The toddler group asks for a warmer room after the clips are made, so that a first visit has a
// cold booking to put right.
fn make_village_hall() -> Hall {
  var hall = Hall { ..empty_hall(), rooms: [main_hall(), committee_room(), kitchen()] }
  hall.clips = draft(hall)
  hall.rooms[0].bookings[0].wanted = 19.0
  hall
}

fn main_hall() -> Room {
  Room {
    name: "Main hall",
    radiators: 18.0,
    thermostat: 20.0,
    walls: :stone,
    warm_ups: [
      WarmUp { outside: 3.0, from: 8.0, to: 13.5, minutes: 30 },
      WarmUp { outside: 1.0, from: 6.5, to: 18.5, minutes: 180 },
    ],
    bookings: [
      booking("Toddler group", :monday, "09:30", "11:30", 16.0),
      booking("Badminton", :monday, "19:00", "21:00", 14.0),
      booking("Yoga", :tuesday, "18:30", "20:00", 19.0),
      booking("Lunch club", :wednesday, "12:00", "14:00", 19.0),
      booking("Choir", :thursday, "19:30", "21:30", 18.0),
      booking("Coffee morning", :friday, "10:00", "12:00", 18.0),
      booking("Ceilidh", :saturday, "19:30", "23:00", 16.0),
    ],
  }
}

fn committee_room() -> Room {
  Room {
    name: "Committee room",
    radiators: 4.0,
    thermostat: 20.0,
    walls: :brick,
    warm_ups: [
      WarmUp { outside: 3.0, from: 8.5, to: 15.0, minutes: 30 },
      WarmUp { outside: 1.0, from: 7.0, to: 19.5, minutes: 120 },
    ],
    bookings: [
      booking("Parish council", :monday, "19:30", "21:30", 19.0),
      booking("Post office", :wednesday, "10:00", "12:00", 18.0),
      booking("Art class", :saturday, "14:00", "16:00", 19.0),
    ],
  }
}

fn kitchen() -> Room {
  Room {
    name: "Kitchen",
    radiators: 2.5,
    thermostat: 17.0,
    walls: :timber,
    warm_ups: [WarmUp { outside: 3.0, from: 5.0, to: 14.0, minutes: 60 }],
    bookings: [booking("Lunch club cooks", :wednesday, "10:30", "14:00", 16.0)],
  }
}

fn booking(name: Str, day: Day, start: Str, end: Str, wanted: Comfort) -> Booking {
  span = week.read_span(start, end) catch _ { panic("the example has a bad time") }
  Booking { name, day, span, wanted }
}
