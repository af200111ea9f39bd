import test_tabs { css }
import ../pages { go_to, hall_with_stage, open_hall, shown_cold_list, shown_settings, simple_hall }
import ../rules/hall { Booking, Hall }
import ../rules/helpers { heating_of, span }

with test_tabs

// Two switch times make Monday and Wednesday share 09:00 to 11:30.
fn squeezed_hall() -> Hall {
  clips = heating_of([(:monday, span("09:00-11:00")), (:wednesday, span("10:30-11:20"))])
  var hall = Hall { ..simple_hall(), clips }
  hall.timer.capacity = 3
  hall
}

test "the settings and the cost are the timer's" {
  tab = open_hall(squeezed_hall())
  expect shown_settings(tab) == "Mon, Wed / On 09:00, off 11:30 / Tue, Thu–Sun / Nothing to set"
  expect tab.texts(css(".switch-times")) == ["2 of 3 switch times"]
  expect tab.texts(css(".cost p"))
    == ["£9.00 a week, estimated", "On for 5 h, using 90 kWh. Your clips alone would cost £5.10."]
}

test "a cold booking is listed until it's warmed up" {
  tab = open_hall(simple_hall())
  expect shown_cold_list(tab) == [
    "1 cold booking",
    "Toddlers",
    "Mon 10:00–11:00 · Main hall",
    "On the timer, it starts at 7.2°. It's below 9° for about 40 min.",
  ]

  tab.click("Warm up Toddlers")
  expect shown_cold_list(tab) == ["Every booking is warm"]
  expect tab.texts(css(".settings dd")) == ["On 08:00, off 11:00", "Nothing to set"]
}

test "a booking that starts warm is listed if it cools before the end" {
  tab = open_hall(Hall { ..simple_hall(), clips: heating_of([(:monday, span("08:00-10:00"))]) })
  expect shown_cold_list(tab)[3]
    == "On the timer, it starts at 9.6° and falls to 3.4°. It's below 9° for about 1 h."
}

test "a booking that more heat can't help says why" {
  var hall = simple_hall()
  toddlers = copy hall.rooms[0].bookings[0]
  hall.rooms[0].bookings = [
    Booking { ..toddlers, name: "Sauna", day: :friday, wanted: 21.0 },
    Booking { ..toddlers, name: "Yoga", day: :thursday, wanted: 20.0 },
  ]
  tab = open_hall(hall)
  expect tab.texts(css(".cold-list :is(h2, strong, .why)")) == [
    "2 cold bookings",
    "Yoga",
    "Even 12 hours of heat beforehand isn't enough in this weather.",
    "Sauna",
    "The room's thermostat stops at 20°.",
  ]

  tab.click("Show Sauna")
  expect tab.texts(css(".moment strong")) == ["Friday 10:00"]
  expect tab.attribute("The timer", "aria-pressed") == "true"
}

test "a booking that more heat would warm on the timer isn't called out of reach" {
  // With two switch times, Monday's early clip is also Friday's, and Friday's is also Monday's.
  var hall = simple_hall()
  hall.rooms[0].bookings = [
    Booking { name: "Yoga", day: :friday, span: span("19:00-20:00"), wanted: 16.0 },
  ]
  hall.clips = heating_of([(:monday, span("02:00-03:00"))])
  hall.timer.capacity = 2
  tab = open_hall(hall)
  expect tab.is_visible("1 cold booking") and tab.texts(css(".why")) == []
  tab.click("Warm up Yoga")
  expect shown_cold_list(tab) == ["Every booking is warm"]
}

test "a booking that only the timer's extra heat warms isn't listed" {
  var hall = simple_hall()
  hall.clips = heating_of([(:monday, span("09:00-11:00")), (:friday, span("07:00-08:00"))])
  hall.timer.capacity = 2
  tab = open_hall(hall)
  expect shown_cold_list(tab) == ["Every booking is warm"]
  expect tab.is_visible(
    "The timer's extra heat warms 1 booking that your clips alone would leave cold."
  )
  go_to(tab, "Bookings")
  expect tab.texts(css("td .verdict")) == ["Warm"]
}

test "the verdict says which rooms have no warm-up behind it" {
  tab = open_hall(hall_with_stage())
  expect tab.texts(css(".guess"))
    == ["The forecast is only a guess until you add a warm-up for Main hall."]
}

test "warming a booking up goes by its own room" {
  var hall = hall_with_stage()
  hall.rooms[0].bookings = []
  hall.rooms[1].bookings = [
    Booking { name: "Band", day: :friday, span: span("19:00-20:00"), wanted: 14.5 },
  ]
  tab = open_hall(hall)
  tab.click("Warm up Band")
  expect tab.texts(css(".settings dd"))
    == ["On 09:00, off 11:00", "Nothing to set", "On 18:00, off 20:00"]
}
