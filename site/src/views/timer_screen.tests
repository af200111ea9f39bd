import test_tabs { BrowserTab, css }
import ../pages { booking_names, dial_captions, go_to, open_hall, shown_cost, simple_hall }
import ../rules/draft { draft }
import ../rules/hall { Hall, Weather }
import ../rules/helpers { dance, days_of, heating_of, read_clips, run_timer, span, varied_hall }
import ../rules/outlook { look_ahead, pounds_text }
import ../rules/schedule { Heating }
import ../rules/week { Day, length_text }

with test_tabs

fn open_timer() -> BrowserTab {
  clips = heating_of([
    (:monday, span("09:00-11:00")),
    (:wednesday, span("09:30-11:30")),
    (:saturday, span("14:00-15:00")),
  ])
  tab = open_hall(Hall { ..simple_hall(), clips })
  go_to(tab, "Timer")
  tab
}

test "the card follows each of the timer's limits" {
  tab = open_timer()
  expect tab.texts(css(".summary"))
    == ["Your clips ask for 5 h of heat. The timer can follow them exactly."]
  expect tab.texts(css(".switch-times")) == ["6 of 8 switch times"]

  tab.type("Switch times", "5")
  expect dial_captions(tab) == [
    "Mon, Wed",
    "On 09:00, off 11:30",
    "Tue, Thu, Fri, Sun",
    "Nothing to set",
    "Sat",
    "On 14:00, off 15:00",
  ]
  expect tab.texts(css(".summary b")) == ["5 h", "1 h"]

  tab.type("In steps of", "1 hour")
  tab.type("Days it can group", "Weekdays, and the weekend")
  expect dial_captions(tab) == ["Mon–Fri", "On 09:00, off 12:00", "Sat, Sun", "On 14:00, off 15:00"]
  expect tab.texts(css(".summary b")) == ["5 h", "12 h"]
  expect tab.attribute(css(".dial:first-child .set"), "stroke-dasharray") == "180 1440"
  expect tab.attribute(css(".dial:first-child .set"), "stroke-dashoffset") == "-540"
}

test "each size of timer is costed, and can be chosen" {
  // Two switch times heat three days for 6 hours each, four heat for 6 in all, and six for 5.
  tab = open_timer()
  expect tab.texts(css(".costs small"))[..7] == ["£32", "£32", "£11", "£11", "£9", "£9", "£9"]
  tab.click("2 switch times, £32.40")
  expect tab.value("Switch times") == "2" and shown_cost(tab) == "£32.40"
}

test "an odd size of timer has a cost of its own" {
  // At £1.80 an hour, two switch times heat a dance for 29 hours, and three for 11.
  var hall = Hall { ..simple_hall(), clips: read_clips(dance) }
  (hall.timer.capacity, hall.timer.blocks) = (2, :five_and_two)
  hall.weather = Weather { night: -10, day: -10 }
  tab = open_hall(hall)
  go_to(tab, "Timer")
  expect tab.count(css(".costs button")) == 19
  expect tab.texts(css(".costs [aria-pressed=true] > :is(small, b)")) == ["£52", "2"]
  tab.click("3 switch times, £19.80")
  expect tab.texts(css(".costs [aria-pressed=true] > :is(small, b)")) == ["£20", "3"]
  expect shown_cost(tab) == "£19.80"
}

test "the chart gathers a group's days, and draws the same heat for each" {
  tab = open_timer()
  tab.set_reduced_motion(true)
  tab.type("Switch times", "4")
  rows = tab.bounding_boxes(css(".day-row"))
  names = tab.texts(css(".day-row > span"))
  expect List
      .filled_by(7, at => at)
      .sorted_by(at => rows[at].y.to_int_clamped())
      .map(at => names[at])
    == ["Mon", "Wed", "Tue", "Thu", "Fri", "Sun", "Sat"]

  hour = tab.bounding_box(css(".day-row:first-child .strip")).width / 24.0
  hours = tab.bounding_boxes(css(".day-row .bar")).map(bar => (bar.width / hour).round_to(1))
  expect hours == [2.5, 2.0, 2.5, 2.0, 1.0, 1.0]
}

test "the printed card says when the heat stays on overnight" {
  clips = heating_of([(:sunday, span("21:00-00:00")), (:monday, span("00:00-12:00"))])
  tab = open_hall(Hall { ..simple_hall(), clips })
  go_to(tab, "Timer")
  tab.set_printing(true)
  expect tab.is_visible("On 21:00") and tab.is_visible("Off 12:00")
  expect tab.is_visible("The heat stays on through Sunday night.")
}

test "a dial draws the heat that only some of its days get apart from the rest" {
  tab = open_hall(Hall { ..simple_hall(), clips: read_clips(dance) })
  go_to(tab, "Timer")
  expect tab.count(css(".set")) == 1 and tab.count(css(".sometimes")) == 1
  expect tab.attribute(css(".dial:first-child .sometimes"), "stroke-dasharray") == "60 1440"
  expect tab.attribute(css(".dial:last-child .set"), "stroke-dasharray") == "300 1440"
  expect tab.count(css(".pins .used")) == 2 and tab.count(css(".pins .off:first-child")) == 1
}

test "the printed card has the settings and the cold bookings, without the controls" {
  tab = open_timer()
  expect tab.is_visible("Your timer")
  tab.set_printing(true)
  expect tab.is_visible("Timer card") and tab.is_visible("1 cold booking")
  expect not tab.is_visible("Your timer")
}

test "showing a cold booking goes back to the timeline" {
  tab = open_timer()
  tab.click("Show Toddlers")
  expect tab.texts(css(".moment strong")) == ["Monday 10:00"]
}

// Sets a timer from the card's words alone, as the caretaker would, and expects it to have room.
fn set_from_card(tab: BrowserTab, hall: Hall) -> Heating {
  var switches = List<(Day, Int, Bool)>(), group = List<Day>(), set_days = List<Day>()
  var switch_times = 0, latest = -1
  for line in dial_captions(tab) {
    if line == "Nothing to set" { continue }
    if not line.starts_with("On ") and not line.starts_with("Off ") {
      (group, latest) = (days_of(line), -1)
      set_days.extend(group)
      continue
    }

    for words in line.lower_ascii().split_text(", ") {
      (kind, some(time)) = words.cut(' ') else panic("a switch needs a time")
      expect kind is "on" | "off" and time < "24:00"
      minute = span("{time}-00:00").start
      expect minute > latest and minute % hall.timer.step.minutes == 0
      (latest, switch_times) = (minute, switch_times + 1)
      for day in group { switches.push((day, minute, kind == "on")) }
    }
  }

  expect set_days.map(day => Int(day)).sorted() == [0, 1, 2, 3, 4, 5, 6]
  expect switch_times <= hall.timer.capacity
  expect tab.texts(css(".switch-times")) == ["{switch_times} of {hall.timer.capacity} switch times"]
  run_timer(switches)
}

fn expect_card_to_add_up(tab: BrowserTab, hall: Hall) {
  heating = set_from_card(tab, hall)
  clips = hall.clips else panic("the clips are set by hand")
  for day in Day.all {
    expect clips.on(day).spans.all(clip => heating.on(day).covers(clip))
  }

  // The card names just the nights on which the timer is still on at midnight.
  notes = tab.texts(css(".overnight")).join(" ")
  for day in Day.all {
    is_named = notes.contains("{day.label} night") or notes.lower_ascii().contains("every night")
    expect is_named == heating.on(day).is_on(1439)
  }

  outlook = look_ahead(hall, heating)
  expect tab.has_text(css(".cost"), "On for {length_text(heating.minutes())},")
  expect shown_cost(tab) == pounds_text(outlook.pence)
  expect tab.texts(css(".cold-list li strong"))
    == outlook.cold.map(entry => copy entry.booking.name)
  for at, words in tab.texts(css(".cold-list li > p + p")) {
    chill = outlook.cold[at].chill
    expect words.contains("starts at {chill.at_start}°")
    expect words.contains("falls to {chill.lowest}°") == (chill.lowest < chill.at_start)
    expect words.ends_with("for about {length_text(chill.minutes)}.")
  }

  go_to(tab, "Bookings")
  (names, verdicts) = (booking_names(tab), tab.texts(css("td .verdict")))
  expect names.size == hall.rooms.sum(room => room.bookings.size)
  for at, name in names {
    expect (verdicts[at] == "Cold") == outlook.cold.any(entry => entry.booking.name == name)
  }

  go_to(tab, "Timer")
}

test "a timer that's set from the card gives the cost and the cold bookings that the page shows" {
  set_time_limit(120s)

  // The clips are for the first room in milder weather, so some bookings start cold and some cool.
  var hall = varied_hall(each(0..12))
  hall.clips =
    draft(Hall { ..hall, rooms: [hall.rooms[0]], weather: Weather { night: 8, day: 12 } })
  tab = open_hall(hall)
  go_to(tab, "Timer")
  expect_card_to_add_up(tab, hall)

  tab.type("Switch times", "3")
  tab.type("In steps of", "1 hour")
  (hall.timer.capacity, hall.timer.step) = (3, :hour)
  expect_card_to_add_up(tab, hall)
}
