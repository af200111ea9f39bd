// Everything that the caretaker enters.
import json { Json }
import ./fuel { Fuel }
import ./heat { Degrees, Model, Walls }
import ./schedule { Heating }
import ./timer { Timer }
import ./warm_ups { WarmUp }
import ./week { Day, Span }

// That's as many as the picture of the hall has room for.
pub const most_rooms = 4

pub type Comfort = Degrees where 5.0 <= it <= 30.0, "Give a temperature from 5 to 30."
pub type Kilowatts = Decimal(1) where 0.1 <= it <= 500.0, "Give from 0.1 to 500 kW."

pub data Booking { name: Text, day: Day, span: Span, wanted: Comfort }

// One timer runs all the rooms' radiators, and each room's thermostat turns its own down.
pub data Room {
  name: Text,
  radiators: Kilowatts,
  thermostat: Comfort,
  walls: Walls,
  warm_ups: List<WarmUp> = [],
  bookings: List<Booking> = [],
}

pub fn Room.model(self) -> Model { warm_ups.fit(@warm_ups, @walls) }

pub const coldest_weather = -15
pub const mildest_weather = 20

// Every day of the week has this weather, in whole degrees.
pub data Weather { night: Int, day: Int } where coldest_weather <= night <= day <= mildest_weather

// How far above what each booking wants the page aims. Each clip leaves warmth in the walls that
// the later ones rely on, so with nothing in hand a small trim on Monday can chill the whole week.
pub table InHand | degrees: Degrees | label: Str {
  nothing        | 0.0              | "0"
  half           | 0.5              | "½"
  one            | 1.0              | "1"
  two            | 2.0              | "2"
}

pub InHand is Json

// `clips` is none for as long as they follow the bookings, and haven't been trimmed by hand.
// `locked` is heated whether or not `clips` has it too, and saved halls come both ways. So to find
// a hall's clips, call `clips_of` in draft.stet.
pub data Hall {
  rooms: List<Room>,
  weather: Weather,
  fuel: Fuel,
  timer: Timer,
  clips: Heating? = none,
  locked: Heating = Heating {},
  in_hand: InHand = :half,
} where 1 <= rooms.size <= most_rooms

pub Hall is Json { is_saved = true }

// Where a booking is kept: which room, and which of that room's bookings.
pub data Place { room: Size, booking: Size }

pub fn Hall.booking_at(self, place: Place) -> read Booking? {
  (try @rooms.get(place.room)).bookings.get(place.booking)
}

pub fn Hall.remove_booking(edit self, place: Place) {
  @rooms[place.room].bookings.remove(place.booking)
}

// Whether any room has a booking during some of this time.
pub fn Hall.is_booked(self, day: Day, span: Span) -> Bool {
  @rooms.any(room => room.bookings.any(booking => booking.day == day and booking.span.meets(span)))
}
