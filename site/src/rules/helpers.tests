import random
import ./example
import ./fuel { Fuel, Pence }
import ./grouping { Blocks }
import ./hall { Booking, Hall, Room, Weather }
import ./heat { Degrees, Walls }
import ./schedule { Heating, Step }
import ./switches { Switch }
import ./timer { Timer }
import ./warm_ups { WarmUp }
import ./week { Day, Span }

// Reads a span such as "09:00-11:30".
pub fn span(text: Str) -> Span {
  (start, some(end)) = text.cut('-') else panic("a span needs a dash")
  week.read_span(start, end) catch _ { panic("that isn't a span") }
}

pub fn heating_of(clips: [(Day, Span)]) -> Heating {
  var heating = Heating {}
  for (day, clip) in clips { heating.on(day).add(clip) }
  heating
}

// Reads clips such as `[(:monday, "09:00-11:30")]`.
pub fn read_clips(clips: [(Day, Str)]) -> Heating {
  heating_of(clips.map(((day, text)) => (day, span(text))))
}

pub fn read_day(day: Day, clips: [Str]) -> Heating { read_clips(clips.map(text => (day, text))) }

// Heat that runs past midnight is entered as two clips.
pub const dance: List<(Day, Str)> = [(:saturday, "19:00-00:00"), (:sunday, "00:00-01:00")]

pub fn on(hour: Int) -> Switch { Switch { minute: 60 * hour, is_on: true } }

pub fn off(hour: Int) -> Switch { Switch { minute: 60 * hour, is_on: false } }

// Runs a timer that has these ons and offs, each with its day and its minute. It starts off, and
// the result is its second week.
pub fn run_timer(switches: [(Day, Int, Bool)]) -> Heating {
  var heating = Heating {}, is_on = false
  for is_second_week in [false, true] {
    for day in Day.all {
      for minute in 0..1440 by 5 {
        for switch in switches {
          if switch.0 == day and switch.1 == minute { is_on = switch.2 }
        }

        if is_on and is_second_week { heating.on(day).add(Span { start: minute, end: minute + 5 }) }
      }
    }
  }

  heating
}

// A hall of one room, with the usual warm-up and 18 kW of radiators.
pub fn hall_with(bookings: List<Booking>) -> Hall {
  var hall = example.empty_hall()
  hall.rooms[0].bookings = bookings
  hall
}

// One brick room whose only booking is a party on Saturday, and whose clips follow the bookings.
pub fn party_hall() -> Hall {
  party = Booking { name: "Party", day: :saturday, span: span("14:00-16:00"), wanted: 16.0 }
  room = Room { name: "Hall", radiators: 20.0, thermostat: 20.0, walls: :brick, bookings: [party] }
  Hall { ..example.empty_hall(), rooms: [room] }
}

// A hall such as a caretaker might have, with up to four unlike rooms and a week of bookings in
// each, in no order. Some of those are too much for their radiators or their thermostat.
pub fn varied_hall(seed: Int) -> Hall {
  var rng = random.new(seed)
  var rooms = List<Room>()
  for at in 0..1 + rng.below(4) {
    warm_up = WarmUp {
      outside: 2.0,
      from: 6.0,
      to: Degrees.units(120 + rng.below(80)),
      minutes: 60,
    }

    var room = Room {
      name: "Room {at}",
      radiators: hall.Kilowatts.units(20 + rng.below(200)),
      thermostat: Degrees.units(170 + rng.below(50)),
      walls: Walls.all[rng.below(3)],
      warm_ups: [warm_up],
    }

    for number in 0..1 + rng.below(5) {
      start = 5 * rng.below(288)
      room.bookings.push(Booking {
        name: "Club {at}.{number}",
        day: Day.all[rng.below(7)],
        span: Span { start, end: min(start + 30 + 5 * rng.below(36), 1440) },
        wanted: Degrees.units(120 + rng.below(80)),
      })
    }

    rooms.push(room)
  }

  night = rng.below(16) - 8
  Hall {
    rooms,
    weather: Weather { night, day: night + rng.below(9) },
    fuel: Fuel {
      price: Pence.units(100 * (500 + rng.below(2500))),
      efficiency: 70 + rng.below(250),
    },
    timer: Timer {
      capacity: 2 + rng.below(19),
      step: Step.all[rng.below(5)],
      blocks: Blocks.all[rng.below(3)],
    },
  }
}

// Reads some days as a person would, from a label such as "Mon–Wed, Sat".
pub fn days_of(label: Str) -> List<Day> {
  if label == "Every day" { return Day.all.map(day => day) }
  names = ["Mon", "Tue", "Wed", "Thu", "Fri", "Sat", "Sun"]
  var days = List<Day>()
  for run in label.split_text(", ") {
    (first, last) = run.cut_text("–")
    from = names.find(first) else panic("that isn't a day")
    to = names.find(last else first) else panic("that isn't a day")
    days.extend(Day.all[from..=to])
  }

  days
}
