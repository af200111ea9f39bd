import ./example
import ./hall { Booking, Hall }
import ./schedule { Heating }
import ./week { Day, Span }

// Reads a span such as "09:00-11:30".
pub fn span(text: Str) -> Span {
  (start, some(end)) = text.cut('-') else panic("a span needs a dash")
  week.read_span(start, end) catch _ { panic("that isn't a span") }
}

pub fn heating_of(clips: [(Day, Span)]) -> Heating {
  var heating = Heating {}
  for (day, clip) in clips { heating.on(day).add(clip) }
  heating
}

// A hall of one room, with the usual warm-up and 18 kW of radiators.
pub fn hall_with(bookings: List<Booking>) -> Hall {
  var hall = example.empty_hall()
  hall.rooms[0].bookings = bookings
  hall
}
